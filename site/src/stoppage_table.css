.cell { display: grid; justify-items: start; gap: 0.125rem; max-width: 20rem; text-align: start }
.cell small { overflow-wrap: anywhere }
.cause { font-weight: 600 }
.struck { color: var(--muted-foreground); text-decoration: line-through }
.agents { padding-inline-start: 0.625rem; border-inline-start: 2px dashed var(--dispute); font-style: italic }
.times, .testimony-times { font-variant-numeric: tabular-nums }
.buttons { display: flex; justify-content: end; gap: 0.375rem }

/* A dialog that a row opens would otherwise take on the cell's styles. */
.buttons :global(dialog) { text-align: start; white-space: normal }
