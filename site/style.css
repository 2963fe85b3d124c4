@import "stet/look";

@palette { color: #2f3f86; gray: warm }

:root {
  --radius: 8px;
  --font-heading: "Iowan Old Style", Charter, "Palatino Linotype", Cambria, "Liberation Serif", serif;
  --mono: ui-monospace, "SF Mono", Menlo, Consolas, "DejaVu Sans Mono", monospace;
  --gutter: clamp(0.75rem, 3vw, 2rem);
  --desk: light-dark(#f6f2e9, #15130f);

  /* Amber marks a pattern, red marks a broken limit, and slate is everything else. */
  --flag: light-dark(#a8500a, #f0a558);
  --flag-fill: light-dark(#e58a2f, #e0923f);
  --flag-wash: light-dark(#fcefd9, #3a2a14);
  --over: light-dark(#b3261e, #f2857d);
  --ordinary: light-dark(#a9b2cf, #596283);
}

body { background: var(--desk) }
h1, h2, h3, p, figure { margin: 0 }
samp { font: 0.8rem var(--mono); white-space: pre-wrap; overflow-wrap: anywhere }

.page { min-height: 100dvh; border-radius: 0; print-color-adjust: exact }
.page.dropping { outline: 4px dashed var(--flag-fill); outline-offset: -8px }

.masthead {
  display: flex;
  gap: 1rem;
  align-items: center;
  justify-content: space-between;
  min-height: 3.5rem;
  padding: 0.5rem var(--gutter);
  background: #1d2650;
  color: #f6f2e9;
}

.masthead button { background: #fff2; color: inherit }
.masthead button:hover { background: #fff3 }
.wordmark { display: flex; gap: 0.6rem; align-items: center; font: 600 1.15rem / 1.1 var(--font-heading) }

.panel {
  min-width: 0;
  padding: clamp(0.75rem, 2vw, 1.5rem);
  border: 1px solid var(--border);
  border-radius: var(--radius);
  background: var(--background);
}

.eyebrow {
  color: var(--muted-foreground);
  font: 600 0.72rem var(--font-sans);
  letter-spacing: 0.08em;
  text-transform: uppercase;
}

.key { color: var(--muted-foreground); font-size: 0.8rem; white-space: nowrap }

.key i {
  display: inline-block;
  width: 0.7rem;
  height: 0.7rem;
  margin-right: 0.35rem;
  border-radius: 2px;
  background: var(--ordinary);
}

@media print {
  body { background: none }
  .masthead, .screen-only { display: none !important }
  .panel { padding: 0; border: 0 }
}
