.welcome {
  display: grid;
  grid-template-columns: minmax(0, 1.15fr) minmax(0, 1fr);
  gap: 2.75rem 3rem;
  align-items: center;
  max-width: 72rem;
  margin-inline: auto;
  padding: 3.5rem var(--gutter) 2rem;
}

.pitch { display: grid; gap: 1rem }
h1 { font-size: clamp(2.2rem, 5vw, 3.5rem); line-height: 1.05 }
h1 em { color: var(--flag) }
.lead { font-size: 1.125rem; line-height: 1.55 }

.tray {
  display: grid;
  gap: 0.75rem;
  margin-top: 0.5rem;
  padding: 1.25rem;
  border: 1.5px dashed var(--input);
  border-radius: var(--radius);
  background: var(--card);
}

.cards { display: flex; justify-content: center }

.example { width: 14.5rem; line-height: 1.9; rotate: -4deg }
.example + .example { rotate: 3deg; translate: 0.4rem 1.5rem }

.patterns {
  grid-column: 1 / -1;
  display: grid;
  grid-template-columns: repeat(auto-fit, minmax(14rem, 1fr));
  gap: 1.5rem 2.5rem;
  margin: 0;
  padding: 0;
  list-style: none;
}

.patterns li { padding-top: 1rem; border-top: 2px solid var(--foreground) }
h2 { display: flex; gap: 0.6rem; align-items: center; margin-bottom: 0.35rem; font-size: 1.25rem }
.promise { grid-column: 1 / -1; text-align: center }

@media (max-width: 56rem) {
  .welcome { grid-template-columns: minmax(0, 1fr); padding-top: 2rem }
  .cards { display: none }
}
