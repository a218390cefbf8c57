.open-line { display: flex; gap: .375rem; margin-block: .25rem; color: var(--muted-foreground); font-weight: normal; white-space: normal }
.open-line.is-open { color: var(--success); font-weight: 600 }
.open-line.is-unsure { color: var(--warning) }
.office-name .open-line { margin-block: .125rem; font-size: .875rem }

/* If the script never comes, a line that the server drew gives way after its lifetime all the same. */
.open-line[data-expired] > span { animation: expire 0s 115s forwards }
.open-line[data-expired]::after { content: attr(data-expired); color: var(--warning); font-weight: normal; animation: expire 0s 115s reverse backwards }
@keyframes expire { to { visibility: hidden; font-size: 0 } }
