.findings { display: grid; grid-template-columns: 20rem minmax(0, 1fr); gap: 1.5rem; align-items: start }

nav {
  position: sticky;
  top: 0.75rem;
  display: grid;
  gap: 1rem;
  max-height: calc(100dvh - 1.5rem);
  padding: 2px;
  overflow: auto;
}

nav section { display: grid; gap: 2px }
nav h2 { margin-bottom: 0.25rem }

nav button {
  --edge: var(--flag-fill);
  display: grid;
  justify-content: stretch;
  gap: 0;
  padding: 0.4rem 0.75rem;
  border-left: 3px solid var(--edge);
  border-radius: 0 var(--radius) var(--radius) 0;
  text-align: start;
}

nav button b { font-weight: 500 }
nav button[data-kind="over_limit"] { --edge: var(--over) }
nav button[data-kind="missing"] { --edge: var(--ordinary) }
nav button:hover, nav button[aria-current] { background: var(--card) }
nav button[aria-current] { box-shadow: 0 0 0 1px var(--edge) }
nav button[aria-current] b { font-weight: 700 }

article { display: grid; grid-template-columns: minmax(0, 1fr); gap: 1.5rem }
article header, .advice section { display: grid; gap: 0.45rem; align-content: start }
article h2 { font: 600 1.75rem / 1.15 var(--font-heading); outline: none }
.account { max-width: 50rem; font-size: 1rem; line-height: 1.5 }

.advice { display: grid; grid-template-columns: 3fr 2fr; gap: 0.75rem }
.advice section { padding: 1rem 1.25rem; border-radius: var(--radius); background: var(--desk) }
.advice .question { background: light-dark(#e9ecf8, #1f2542) }
.question p { font: 1.2rem / 1.4 var(--font-heading) }

@media (max-width: 60rem) {
  .findings, .advice { grid-template-columns: minmax(0, 1fr) }

  /* The list scrolls sideways, so that the open finding stays in sight. */
  nav { position: static; display: flex; padding-bottom: 0.5rem; white-space: nowrap }
  nav section { flex: none; grid-auto-flow: column; grid-template-rows: auto 1fr; column-gap: 0.5rem }
  nav button { grid-row: 2 }
}
