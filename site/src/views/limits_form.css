.fields { display: grid; grid-template-columns: repeat(auto-fit, minmax(11.5rem, 1fr)); gap: 1rem; align-items: start }
.limits > span { flex: 1 1 18rem }
.timetable { display: block }
.limits-dialog { width: 34rem; max-width: calc(100vw - 1rem) }
