figcaption { display: flex; flex-wrap: wrap; gap: 0.25rem 1rem; align-items: baseline }
h3 { margin-right: auto; color: var(--foreground) }

.bars {
  display: flex;
  height: 11rem;
  margin: 1.75rem 0.75rem 1.5rem;
  border-bottom: 1px solid var(--muted-foreground);
}

.slot { position: relative; display: flex; flex: 1; align-items: end; justify-content: center; min-width: 0 }
.slot:hover { background: var(--muted) }
.bar { position: relative; width: 82%; min-height: 2px; background: var(--ordinary) }
.flagged, .key i.flagged { background: var(--flag-fill) }

b, small { position: absolute; left: 50%; translate: -50%; font-size: 0.75rem; white-space: nowrap }
b { bottom: 100%; color: var(--flag) }
small { top: calc(100% + 0.3rem); color: var(--muted-foreground) }

/* A bar that covers a range is labeled at its upper edge. */
.of-ranges small { left: 100% }

.limit::after {
  content: "Your limit";
  position: absolute;
  inset: -1.1rem auto 0 100%;
  padding-left: 0.5rem;
  border-left: 2px dashed var(--over);
  color: var(--over);
  font-size: 0.75rem;
  font-weight: 600;
  white-space: nowrap;
  pointer-events: none;
}

.limit small { color: var(--over); font-weight: 600 }

.counts { columns: 12rem; max-width: none; padding: 0; list-style: none; font-size: 0.85rem }
.counts li { margin: 0 }

.dots { position: relative; height: 12rem; margin: 1.25rem 0 1.5rem 2.75rem }

.rule {
  position: absolute;
  inset-inline: 0;
  height: 0;
  border-top: 1px solid var(--border);
  color: var(--muted-foreground);
  font-size: 0.75rem;
  line-height: 0;
  text-indent: -2.75rem;
}

.dot { position: absolute; width: 4px; aspect-ratio: 1; translate: -50% 50%; border-radius: 50%; background: var(--ordinary) }
.dot.flagged { width: 9px; background: var(--flag-fill) }

@media (max-width: 40rem) {
  .of-ranges b { display: none }
}
