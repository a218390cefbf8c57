.welcome { display: flex; flex-wrap: wrap; align-items: center; justify-content: space-between; gap: 1.25rem 3rem; margin-bottom: 1.5rem; padding: 1.5rem 2rem; border-radius: calc(var(--radius) * 2); background: radial-gradient(60% 160% at 100% 0, #14694b, transparent), var(--night); color: #fff }
.welcome hgroup { flex: 1 1 20rem }
.welcome h1 { color: inherit; font-size: 2.125rem }
.welcome p { max-width: 32rem; color: #d3e6dc; font-size: 1rem }

.planner { display: grid; grid-template-columns: 21rem minmax(0, 1fr); gap: 2rem; align-items: start }
.column { display: grid; grid-template-columns: minmax(0, 1fr); gap: 1rem }
.column > label, .office-picker { display: grid; gap: .375rem }

/* In one column, the answer comes straight after the question, and then the calendar. */
@media (max-width: 60rem) {
  .welcome { gap: 1rem; padding: 1rem }
  .welcome h1 { font-size: 1.5rem }
  .welcome p { font-size: .875rem }
  .planner { grid-template-columns: minmax(0, 1fr); gap: 1rem }
  .column { display: contents }
  .calendar { order: 1 }
  .chart { order: 2 }
}

@media print {
  .welcome, .column:first-child { display: none }
  .planner { display: block }
}
