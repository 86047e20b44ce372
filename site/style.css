@import "stet/look";

/* The build works out the page's colors from this one. */
@palette { color: #14507a }

:root { --navy: #12365a; --dispute: light-dark(#b3261e, #ff8f87) }

.sign-in { width: 100%; max-width: 24rem; margin-inline: auto }
.signed-out { visibility: hidden }
.sign-in-again { width: 26rem; border: 0; background: none; box-shadow: none }
.sign-in-again[open] { display: grid; gap: 1rem }
.sign-in-again > .row { order: -1 }
.sign-in-again::backdrop { background: var(--background) }
fieldset[name=code] { display: contents }

.pair { display: grid; grid-template-columns: repeat(2, minmax(0, 1fr)); gap: 1rem; align-items: start }
.agent-field { display: grid; gap: 0.375rem; min-width: 0; margin: 0; padding: 0; border: 0 }
.picker input { width: 100% }
.badges { display: flex; flex-wrap: wrap; gap: 0.25rem }
.particulars { display: flex; flex-wrap: wrap; gap: 0.25rem 1.25rem; max-width: none }
.particulars span { display: inline-flex; align-items: center; gap: 0.375rem }
hgroup { overflow-wrap: anywhere }

.columns.two-to-one { display: grid; grid-template-columns: minmax(0, 1fr) }

@media screen and (min-width: 64rem) {
  .columns.two-to-one { grid-template-columns: minmax(0, 2fr) minmax(0, 1fr) }
}

/* On a tablet, a stoppage's buttons are stacked, so that nothing is cut off. A narrow one also hides its length. */
@media screen and (48rem < width < 66rem) {
  .stoppages tr > :last-child { width: 7.5rem !important; min-width: 7.5rem !important }
  .stoppages tr .buttons { flex-direction: column; align-items: start; gap: 0.125rem; padding-block: 0.375rem }
}

@media screen and (48rem < width < 60rem) {
  .stoppages tr > :nth-child(3) { display: none }
}

/* Each party has one color, wherever its minutes are shown. */
.party-ship { --tone: light-dark(#1f62a8, #6aa9e9) }
.party-terminal { --tone: light-dark(#b8560f, #f0a057) }
.party-nobody { --tone: light-dark(#4f7a72, #8fb8af) }

/* A swatch before some words, as in a legend. */
.keyed::before {
  content: "";
  display: inline-block;
  width: 0.75em;
  height: 0.75em;
  margin-inline-end: 0.45em;
  border-radius: 2px;
  background: var(--fill, var(--tone));
  box-shadow: inset 0 0 0 1px var(--tone);
  print-color-adjust: exact;
}

@media print {
  .no-print, .stoppages tr > :last-child:not(:only-child) { display: none !important }
  .stoppages tr { break-inside: avoid }
}
