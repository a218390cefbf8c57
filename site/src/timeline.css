section { display: grid; gap: .25rem; margin-top: .75rem }
h2 { margin: 0 }
header { display: flex; flex-wrap: wrap; align-items: baseline; justify-content: space-between; gap: .25rem 1rem }
ul { margin: 0; padding: 0; list-style: none }

.lane { display: grid; grid-template: "name day button" / 13rem minmax(0, 1fr) 2rem; gap: .25rem .75rem; align-items: start; margin: 0 }
li.lane { padding-block: .625rem; border-top: 1px solid var(--border) }
.lane > button { grid-area: button; justify-self: end }
#together { border-top: 2px solid var(--foreground) }
.name { grid-area: name; display: grid; justify-items: start }
.name a { color: inherit; font-weight: 500; text-decoration: none }
.name a:hover { text-decoration: underline }
.name small, .caption, .ticks, .key { color: var(--muted-foreground); font-size: .8125rem }

.day, .ticks { grid-area: day }
.ticks { display: grid; grid-auto-flow: column; grid-auto-columns: minmax(0, 1fr); font-size: .75rem; white-space: nowrap }
.track { position: relative; height: 1.25rem; border-radius: 3px; background-color: var(--secondary); background-image: linear-gradient(to right, var(--background) 1px, transparent 1px) }
.track > i { position: absolute; inset-block: 0 }
.track > .now { inset-block: -3px; border-inline-start: 2px solid var(--foreground) }
.caption { display: flex; flex-wrap: wrap; gap: 0 .75rem; margin-top: .25rem }
.possibly { color: var(--warning) }

/* Stripes tell the two kinds apart for someone who can't go by color, and on paper. */
.bar { border-radius: 3px; print-color-adjust: exact }
.certain { background: var(--success-mark) }
.uncertain { background: repeating-linear-gradient(135deg, var(--warning-mark) 0 2px, var(--warning-soft) 2px 6px) }

.key { display: flex; gap: 1rem }
.key span { display: flex; align-items: center; gap: .375rem }
.key .bar { width: 1.25rem; height: .75rem }

@media (max-width: 75rem) {
  .crowded > :nth-child(even) { visibility: hidden }
}

@media (max-width: 40rem) {
  .lane { grid-template: "name button" "day day" / minmax(0, 1fr) 2.75rem }
}
