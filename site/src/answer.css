.answer h2 { font-size: 1.25rem }
.verdicts { display: grid; grid-template-columns: repeat(auto-fit, minmax(min(17rem, 100%), 1fr)); gap: .75rem }
.verdict { display: grid; gap: .5rem; align-content: start; max-width: none; padding: 1rem; border: 1px solid var(--border); border-radius: var(--radius); background: var(--muted) }
.verdict h3 { display: flex; align-items: center; gap: .5rem; margin: 0; font-size: 1rem }
.verdict p { color: var(--muted-foreground) }
#shut { margin: 0; padding-inline-start: 1.25rem }

.certain { border-color: var(--success-mark); background: var(--success-soft) }
.certain h3 { color: var(--success) }
.certain .times b { font-size: 1.625rem; letter-spacing: -.01em }

.depends { border: 1px dashed var(--warning-mark); background: var(--warning-soft) }
.depends h3 { color: var(--warning) }
.depends dl { display: block; margin: 0 }
.depends dt { color: var(--foreground); font-weight: normal }
.depends dd { margin: 0 0 .5rem }
.depends .times b { font-size: 1.0625rem }

.times { display: flex; flex-wrap: wrap; gap: 0 1.25rem; margin: 0; padding: 0; list-style: none; font-variant-numeric: tabular-nums }
.times li { display: flex; flex-wrap: wrap; align-items: baseline; gap: 0 .5rem; margin: 0 }
.over b { color: var(--muted-foreground); text-decoration: line-through }
.answer hgroup { flex: 1 1 0 }
