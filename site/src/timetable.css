.week { display: grid; grid-template-columns: minmax(5.25rem, auto) 1fr; gap: .25rem .75rem; align-items: baseline; margin: 0 }
.week dt { color: var(--muted-foreground); font-weight: normal; white-space: nowrap }
.week dd { display: grid; margin: 0; font-variant-numeric: tabular-nums }
.closure-dates { grid-template-columns: 1fr; gap: 0 }
.closure-dates dd + dt { margin-top: .5rem }
.week dd span:not(.night) { white-space: nowrap }
.night { min-width: 8.5rem; white-space: normal }
