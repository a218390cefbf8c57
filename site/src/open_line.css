.open-line { display: flex; gap: .375rem; margin-block: .25rem; color: var(--muted-foreground); font-weight: normal; white-space: normal }
.open-line.is-open { color: var(--success); font-weight: 600 }
.open-line.is-unsure { color: var(--warning) }
.office-name .open-line { margin-block: .125rem; font-size: .875rem }
