.questions { display: grid; grid-template-columns: 20rem minmax(0, 1fr); gap: 1.5rem; align-items: start }
aside { --gap: 0.5rem }
aside button { width: 100% }
aside p { margin-block: 0.25rem 0.75rem }
aside button:not(.primary) { background: var(--card); box-shadow: 0 0 0 1px var(--border) }

h2 { margin-bottom: 0.5rem; font: 600 1.75rem / 1.15 var(--font-heading) }
ol { margin: 1.25rem 0 0; padding-left: 1.75rem; max-width: none }
li { padding-block: 1rem; border-top: 1px solid var(--border); break-inside: avoid }
li::marker { font-weight: 700 }
article p { max-width: 50rem; overflow-wrap: anywhere }
.asked { margin-top: 0.4rem; font: 1.15rem / 1.4 var(--font-heading) }

@media (max-width: 60rem) {
  .questions { grid-template-columns: minmax(0, 1fr) }
}

/* On paper, each question has room under it for the answer. */
@media print {
  .questions { display: block }
  li { padding-bottom: 4.5rem }
}
