@import "stet/look";

/* The build works out the page's colors from this one. `stet doc PAGE-PARTS.look` has the other settings, and the classes. */
@palette { color: #14507a }

.sign-in { width: 100%; max-width: 24rem; margin-inline: auto }
.signed-out { visibility: hidden }
.sign-in-again { width: 26rem; border: 0; background: none; box-shadow: none }
.sign-in-again[open] { display: grid; gap: 1rem }
.sign-in-again > .row { order: -1 }
.sign-in-again::backdrop { background: var(--background) }
fieldset[name=code] { display: contents }

.pair { display: grid; grid-template-columns: repeat(2, minmax(0, 1fr)); gap: 1rem; align-items: start }
.particulars { display: flex; flex-wrap: wrap; gap: 0.25rem 1.25rem }
.particulars span { display: inline-flex; align-items: center; gap: 0.375rem }

@media print { .no-print { display: none } }
