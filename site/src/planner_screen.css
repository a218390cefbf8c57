.welcome h1 { font-size: 2rem }
.planner { display: grid; gap: 1rem }
.question { display: grid; grid-template-columns: 11rem minmax(0, 1fr); gap: 1rem; align-items: start }
.question > label, .office-picker { display: grid; gap: .375rem }

@media (max-width: 40rem) {
  .welcome h1 { font-size: 1.5rem }
  .question { grid-template-columns: minmax(0, 1fr); gap: .75rem }
}
