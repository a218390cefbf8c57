.closures > li { display: flex; flex-wrap: wrap; align-items: center; gap: .25rem .75rem }
.details { display: grid; flex: 1 1 14rem }
.closures .row { flex: none }
.exempt-picker { display: grid; grid-template-columns: minmax(0, 1fr); gap: .375rem }
