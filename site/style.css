@import "stet/look";

@palette { color: #0b6b4a; gray: warm }

.sign-in { width: 100%; max-width: 24rem; margin-inline: auto }
.signed-out { visibility: hidden }
.sign-in-again { width: 26rem; border: 0; background: none; box-shadow: none }
.sign-in-again[open] { display: grid; gap: 1rem }
.sign-in-again > .row { order: -1 }
.sign-in-again::backdrop { background: var(--background) }

[dir=rtl] .mirrored { scale: -1 1 }
.date-fields { --column-width: 10rem; --gap: 1rem }
.wide-form { max-width: none }
