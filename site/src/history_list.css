.remark { display: grid; grid-template-columns: minmax(0, 1fr) auto; gap: 0.5rem; align-items: start }
.remark input { width: 100% }

ol { display: grid; gap: 0.75rem; padding: 0; list-style: none; font-size: 0.875rem }
li { display: grid; grid-template-columns: 3rem minmax(0, 1fr); gap: 0.125rem 0.5rem }
li p { margin: 0; overflow-wrap: anywhere }
li a { grid-column: 2; justify-self: start }
time { color: var(--muted-foreground); font-variant-numeric: tabular-nums }
