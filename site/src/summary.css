.summary { display: grid; gap: .875rem; margin: 0 }
.summary > div { display: grid; gap: .375rem }
.summary dt { display: flex; flex-wrap: wrap; gap: 0 .625rem; color: inherit; font-size: .875rem; font-weight: 600 }
.summary dt a { display: inline-flex; align-items: center; gap: .25rem; color: var(--gold); font-weight: normal }
.summary dd { display: flex; flex-wrap: wrap; gap: .375rem; margin: 0 }
.summary button { width: auto; padding: .25rem .625rem; border: 1px dashed var(--gold); border-radius: var(--radius); color: inherit }
.summary button:hover { background: rgb(255 255 255 / .14) }
.summary button:focus-visible, .summary a:focus-visible { outline-color: var(--gold) }
.summary button.confirmed { border-style: solid; background: var(--gold); color: var(--night); font-weight: 600 }
