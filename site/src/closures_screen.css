.closures > li { display: flex; flex-wrap: wrap; align-items: center; gap: .25rem .75rem }
.closures > li > div { flex: 1 1 14rem }
.exempt-picker { display: grid; grid-template-columns: minmax(0, 1fr); gap: .375rem }
