.welcome { display: grid; grid-template-columns: repeat(auto-fit, minmax(min(100%, 24rem), 1fr)); min-height: 100dvh }
.door { display: grid; align-items: center; padding: 1.5rem }

.pitch { display: grid; align-content: center; gap: 1rem; padding: clamp(1.5rem, 7vw, 7rem); background: var(--navy); color: white }
.pitch :global(svg) { width: 2.5rem; height: 2.5rem }
.pitch p { color: #c5d9ec; font-size: 1.0625rem }
h1 { font-size: clamp(1.75rem, 3vw, 2.75rem) }

.sketch { display: grid; grid-template-columns: repeat(12, 1fr); row-gap: 0.375rem; margin-block: 1rem }
.sketch span { padding: 0.25rem 0.5rem; background: var(--tone); color: #0b1f33; font-weight: 600 }
.sketch hr { grid-area: 4 / 1 / auto / 13; margin: 0.375rem 0; border-color: #5d7c9b }
.hatch { grid-area: 1 / 1 / auto / 6 }
.belt { grid-area: 2 / 3 / auto / 12 }
.rain { grid-area: 3 / 10 / auto / 13 }
.first { grid-area: 5 / 1 / auto / 6 }
.second { grid-area: 5 / 6 / auto / 10 }
.third { grid-area: 5 / 10 / auto / 13 }

/* On a phone, the form has to be in reach without scrolling. */
@media (max-width: 48rem) { .sketch, .sketch + p { display: none } }
