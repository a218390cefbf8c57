.week { display: grid; grid-template-columns: max-content 1fr; gap: .25rem .75rem; align-items: baseline; margin: 0 }
.week dt { min-width: 5.25rem; color: var(--muted-foreground); font-weight: normal; white-space: nowrap }
.week dd { display: grid; margin: 0; font-variant-numeric: tabular-nums }
.closure-dates { grid-template-columns: 1fr; gap: 0 }
.closure-dates dd + dt { margin-top: .5rem }
.week dd span:not(.night) { white-space: nowrap }
.night { min-width: 9.5rem; white-space: normal }

/* Where there's no room for both, the times go under their days. */
@media (width <= 22rem) {
  :global(.card) .week { grid-template-columns: 1fr; gap: 0 }
  :global(.card) .week dd + dt { margin-top: .5rem }
}
@media (48rem < width <= 72rem) {
  :global(.directory) .week { grid-template-columns: 1fr; gap: 0 }
  :global(.directory) .week dd + dt { margin-top: .5rem }
}
