.welcome h1 { font-size: 2rem }
.planner { display: grid; grid-template-columns: 21rem minmax(0, 1fr); gap: 2rem; align-items: start }
.column { display: grid; grid-template-columns: minmax(0, 1fr); gap: 1rem }
.column > label, .office-picker { display: grid; gap: .375rem }

/* In one column, the answer comes straight after the question, and the calendar last. */
@media (max-width: 60rem) {
  .welcome h1 { font-size: 1.5rem }
  .planner { grid-template-columns: minmax(0, 1fr); gap: 1rem }
  .column { display: contents }
  .calendar { order: 1 }
}
