.announcement { align-self: stretch; align-content: start }
.candidates { display: grid; grid-template-columns: repeat(auto-fit, minmax(5.5rem, 1fr)); gap: .5rem; margin: 0; padding: 0; list-style: none }
.candidates li { display: grid; gap: .25rem; align-content: start; padding: .75rem .375rem; border: 1px dashed var(--warning-mark); border-radius: var(--radius); background: var(--warning-soft); text-align: center }
.candidates small { color: var(--muted-foreground) }
.candidates button { margin-top: .375rem }
.candidates .confirmed { border: 1px solid var(--success-mark); background: var(--success-soft) }
.candidates .ruled-out { border: 1px solid var(--border); background: none; color: var(--muted-foreground) }
.ruled-out b { font-weight: normal; text-decoration: line-through }
