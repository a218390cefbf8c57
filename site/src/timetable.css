.week { display: grid; grid-template-columns: auto 1fr; gap: .25rem 1rem; margin: 0 }
.week dt { color: var(--muted-foreground); font-weight: normal; white-space: nowrap }
.week dd { display: grid; margin: 0; font-variant-numeric: tabular-nums }
