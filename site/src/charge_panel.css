/* A figure that doesn't fit beside the others goes on the next line. */
.charge {
  display: flex;
  flex-wrap: wrap;
  gap: 1px;
  overflow: hidden;
  border: 1px solid var(--border);
  border-radius: calc(var(--radius) * 1.5);
  background: var(--border);
  break-inside: avoid;
  print-color-adjust: exact;
}

.charge > div { flex: 1; max-width: 100%; padding: 1rem 1.25rem; background: var(--card) }
dt { white-space: nowrap }
dt, .minutes { color: var(--muted-foreground); font-size: 0.875rem }
dd { margin: 0; overflow-wrap: break-word }
.amount { font-size: 1.875rem; font-weight: 650; font-variant-numeric: tabular-nums; line-height: 1.3 }

.charge > .agreed { flex-grow: 1.25; background: var(--navy); color: white }
.agreed dt, .agreed .minutes { color: #c5d9ec }
.contested .amount { color: var(--dispute) }

@media print, (max-width: 60rem) {
  .charge > div { padding: 0.75rem 1rem }
  .amount { font-size: min(1.375rem, 6vw) }
}

@media screen and (max-width: 48rem) {
  .charge > div, .charge > .agreed { flex: 1 40% }
}
