.month { display: grid; gap: .5rem; padding: .75rem }
.heading { display: flex; align-items: center; justify-content: space-between }
.weekdays, .days { display: grid; grid-template-columns: repeat(7, minmax(0, 1fr)); gap: 3px; text-align: center }
.weekdays { color: var(--muted-foreground); font-size: .6875rem; overflow-wrap: normal }

/* The room is kept while a month loads, so that nothing below it jumps. */
.days { grid-template-rows: repeat(5, 2.5rem); grid-auto-rows: 2.5rem }
.days button { position: relative; display: grid; place-items: center; min-height: 0; border-radius: calc(var(--radius) * .75); font-variant-numeric: tabular-nums }
.days button:hover { box-shadow: inset 0 0 0 1px var(--foreground) }
.days button :global(svg) { position: absolute; top: 2px; inset-inline-end: 2px; width: .75rem; height: .75rem; color: var(--foreground) }
.days [aria-current] { text-decoration: underline 2px; text-underline-offset: 4px }
.days button[aria-pressed=true] { box-shadow: inset 0 0 0 2px var(--foreground); font-weight: 700 }
.past:not([aria-pressed=true]) { opacity: .5 }

.outlook-certain { --fill: color-mix(in oklab, var(--success-mark) 30%, var(--card)); background: var(--fill) }
.outlook-depends { background: repeating-linear-gradient(135deg, color-mix(in oklab, var(--warning-mark) 45%, var(--card)) 0 2px, var(--warning-soft) 2px 6px) }
.outlook-partly { --fill: color-mix(in oklab, var(--success-mark) 30%, var(--card)); background: linear-gradient(var(--fill) 60%, transparent 0), repeating-linear-gradient(135deg, color-mix(in oklab, var(--warning-mark) 45%, var(--card)) 0 2px, var(--warning-soft) 2px 6px) }
.outlook-closed { color: var(--muted-foreground) }

.key { display: flex; flex-wrap: wrap; gap: .25rem .875rem; margin: .25rem 0 0; padding: 0; list-style: none; color: var(--muted-foreground); font-size: .75rem }
.key li { display: flex; align-items: center; gap: .3125rem; margin: 0 }
.swatch { width: .875rem; height: .875rem; border-radius: 3px }
.heading h2 { margin: 0 }
