.fields { display: grid; grid-template-columns: repeat(auto-fit, minmax(11.5rem, 1fr)); gap: 1rem; align-items: start }
.limits span { flex: 1 }
.limits-dialog { width: 34rem; max-width: calc(100vw - 1rem) }
