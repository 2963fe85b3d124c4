.badge-timeline { width: 60rem; max-width: calc(100vw - 1rem) }
h2 { font: 600 1.5rem var(--font-heading) }
.tags .badge { max-width: 100%; height: auto; white-space: normal }

.week { display: grid; gap: 3px; font-size: 0.8rem; font-variant-numeric: tabular-nums }
.lane { display: grid; grid-template-columns: 4.75rem 1fr 3.75rem; gap: 0 0.5rem; align-items: center }
.total { text-align: end }
.total.danger { font-weight: 700 }

/* A day's waiting goes under its total, or beside it where there's room. */
.waiting { grid-column: 1 / -1; margin-bottom: 0.4rem; text-align: end }

@media (min-width: 40rem) {
  .timed .lane { grid-template-columns: 4.75rem 1fr 3.75rem 5.75rem }
  .waiting { grid-column: auto; margin: 0 }
}

.track { position: relative; height: 1.3rem; border-radius: 3px; background: var(--desk); line-height: 1.3rem }
.track > * { position: absolute; inset-block: 0; text-align: center }
.hours { background: none }
.hours small { translate: -50%; color: var(--muted-foreground) }

.shift { container-type: inline-size; border-radius: 3px; background: #4a5ba6; color: white; font-size: 0.72rem }

.lone {
  width: 1.3rem;
  translate: -50%;
  border-radius: 50%;
  background: var(--flag-fill);
  color: black;
  font-weight: 700;
}

/* A bar that's too short for its times still has them in its tooltip, and for screen readers. */
@container (max-width: 4.5rem) {
  .shift span { font-size: 0 }
}
