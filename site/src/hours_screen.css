.beside { display: flex; flex-wrap: wrap; align-items: start; gap: 1.5rem }
.beside > :global(section) { flex: 1 1 14rem; min-width: 0 }
.hours-form { flex: 9 1 40rem; min-width: 0; max-width: 52rem }
#holidays .form-row > :global(div:first-child) { flex: 1 1 14rem }
.form-row { display: flex; flex-wrap: wrap; align-items: start; gap: .75rem }
.form-row > button { margin-top: 1.6rem }
.next-day { flex-basis: 100%; margin-top: -.375rem; font-weight: 600 }
.form-row :global(.field-error) { display: block; max-width: 22rem }

.weekdays { display: flex; flex-flow: row wrap; gap: .25rem; margin: 0; padding: 0; border: 0 }
.weekdays legend { margin-bottom: .375rem; padding: 0 }
.weekdays label { position: relative; display: block; min-width: 2.75rem; padding: .375rem .5rem; border: 1px solid var(--input); border-radius: var(--radius); color: var(--muted-foreground); text-align: center }
.weekdays input { position: absolute; inset: 0; width: 100%; height: 100%; margin: 0; opacity: 0; cursor: pointer }
.weekdays label:has(:checked) { border-color: var(--primary); background: var(--primary); color: var(--primary-foreground) }
.weekdays label:has(:focus-visible) { outline: 2px solid var(--ring); outline-offset: 2px }

@media (max-width: 40rem) {
  .weekdays { flex: 1 1 100%; gap: .125rem }
  .weekdays label { flex: 1 1 auto; min-width: 0; padding-inline: 0; font-size: .8125rem }
}
@media (width <= 22rem) { .weekdays label { flex: 0 1 24% } }
