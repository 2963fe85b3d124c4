.workspace {
  display: grid;
  grid-template-columns: minmax(0, 1fr);
  gap: 1rem;
  max-width: 84rem;
  margin-inline: auto;
  padding: 1.25rem var(--gutter) 3rem;
}

.summary { display: flex; flex-wrap: wrap; gap: 0.75rem 2rem; justify-content: space-between }
h1 { font-size: 1.5rem; overflow-wrap: anywhere }

.ledger { display: flex; gap: 1rem; color: var(--muted-foreground); text-align: center }
.ledger b, .ledger i { display: block; font: 600 1.5rem / 1.25 var(--font-heading) }
.ledger b { color: var(--foreground) }

.warnings {
  display: flex;
  flex-wrap: wrap;
  gap: 0.25rem 0.5rem;
  align-items: baseline;
  padding: 0.75rem 1rem;
  border: 1px solid var(--flag-fill);
  border-radius: var(--radius);
  background: var(--flag-wash);
}

@media (max-width: 30rem) {
  .workspace :global([role="tablist"]) { gap: 0.75rem }
}

/* The sheet of questions has a heading and warnings of its own. */
@media print {
  .workspace[data-section="questions"] :is(.summary, .warnings) { display: none }
}
