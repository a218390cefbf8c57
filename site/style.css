@import "stet/look";

@palette { color: #0b6b4a; gray: warm }

:root { --font-size: 15px; --radius: 8px; --night: #0a3a2b; --gold: #ecc878 }

/* A name can be 100 letters with no space, and is shown on every screen. */
body { overflow-wrap: anywhere }
.list small, [role=option], [role=option] * { white-space: normal }

/* The top bar has only one line, so a user's own name is cut short there. */
.brand, .shell > header > nav, .account-links a { flex: none; white-space: nowrap }
.account-links { flex: 0 1 auto; min-width: 0 }
.account-links .own-name { flex: 0 1 auto; min-width: 2rem; max-width: 16rem; overflow: hidden; text-overflow: ellipsis }

/* Five links have to fit in that line on a tablet, and in the bottom bar on a phone. */
@media (48rem < width < 64rem) {
  .shell > header > nav svg { display: none }
  .shell > header > nav a { padding-inline: .5rem; font-size: .875rem }
  .shell > header { column-gap: .75rem; padding-inline: 1rem }
}
@media (width <= 48rem) { .shell > header > nav a { flex: 1 1 auto } }

.alert { max-width: none }
.sign-in { width: 100%; max-width: 24rem; margin-inline: auto }
.signed-out { visibility: hidden }
.sign-in-again { width: 26rem; border: 0; background: none; box-shadow: none }
.sign-in-again[open] { display: grid; gap: 1rem }
.sign-in-again > .row { order: -1 }
.sign-in-again::backdrop { background: var(--background) }

[dir=rtl] .mirrored { scale: -1 1 }
.date-fields { --column-width: 10rem; --gap: 1rem }
.wide-form { max-width: none }
.office-name { display: grid }
@media (min-width: 48rem) { .directory td { padding-block: .625rem } }
@media (48rem < width <= 72rem) {
  .directory table :is(th, td.wrap) { min-width: 6.5rem; white-space: normal }
}
.hours-cards { --column-width: 24rem; align-items: stretch }
.hours-cards .card { align-content: start }
.card h2:has(> svg) { display: flex; align-items: center; gap: .5rem }
.card h2 > svg { color: var(--primary-text) }
.account-links { --gap: 1rem }
.own-offices li { align-items: center }

/* On a phone each office is a card, and its hours need the card's whole width. */
.directory td { grid-column: 1 / -1; flex-basis: 100% }
@media (width <= 30rem) {
  .directory td.hours { padding-inline-start: 0; padding-block: .25rem }
  .directory td.hours::before { position: static; float: none; width: auto; margin: 0; color: var(--foreground); font-weight: 500 }
}
