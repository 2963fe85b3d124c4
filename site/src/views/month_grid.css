.month { --tile: 1.35rem; --regular: light-dark(#d3d8ea, #363d58); --busy: light-dark(#4a5ba6, #93a2e6) }
.month :global(td) { height: auto; padding-block: 2px; border-color: transparent }

.strip { display: flex; gap: 3px }
.strip > span { flex: none; width: var(--tile) }
.week-start:not(:first-child) { margin-left: 0.6rem }
.dates { align-items: end; font-size: 0.7rem; text-align: center }
.dates b { display: block }

.tile { height: var(--tile); border-radius: 3px; background: var(--desk) }
.month .regular { background: color-mix(in oklab, var(--busy) var(--overtime, 0%), var(--regular)) }
.month .overtime { background: var(--busy) }

/* Stripes and a dot tell the marked tiles apart without their colors. */
.month .pattern { background: repeating-linear-gradient(135deg, #fff4 0 2px, #0000 2px 5px) var(--flag-fill) }
.month .over { background: radial-gradient(#fff 18%, #0000 22%) var(--over) }
.unpaired { outline: 2px dashed var(--foreground); outline-offset: -2px }
.key i.unpaired { background: none }

/* A rest day or a holiday has a line down each side, which runs on from row to row. */
.closed { --edge: light-dark(#1f7a5a, #5fc9a0); position: relative }
.closed::after { content: ""; position: absolute; inset: -3px -2px; border-inline: 2px solid var(--edge) }
.dates .closed { color: var(--edge); font-weight: 700 }
.key i.closed { background: none }
.key i.closed::after { inset: 0 }
