.timetable-dialog { width: 34rem; max-width: calc(100vw - 1rem) }
.list-field { display: grid; gap: 0.35rem }
.rest-days { display: flex; flex-flow: row wrap; gap: 0.35rem 1rem }
.clear { margin-inline-end: auto }
