.people > li { display: flex; flex-wrap: wrap; align-items: center; gap: .25rem .75rem }
.people > li > div { flex: 1 1 14rem }
.postings { display: flex; flex-wrap: wrap; gap: 0 .75rem }
