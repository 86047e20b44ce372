.charge {
  display: grid;
  grid-template-columns: 1.25fr 1fr 1fr 1fr;
  gap: 1px;
  overflow: hidden;
  border: 1px solid var(--border);
  border-radius: calc(var(--radius) * 1.5);
  background: var(--border);
  print-color-adjust: exact;
}

.charge > div { padding: 1rem 1.25rem; background: var(--card) }
dt, .minutes { color: var(--muted-foreground); font-size: 0.875rem }
dd { margin: 0 }
.amount { font-size: 1.875rem; font-weight: 650; font-variant-numeric: tabular-nums; line-height: 1.3 }

.charge > .agreed { background: var(--navy); color: white }
.agreed dt, .agreed .minutes { color: #c5d9ec }
.contested .amount { color: var(--dispute) }

@media screen and (max-width: 48rem) {
  .charge { grid-template-columns: 1fr 1fr }
  .charge > div { padding: 0.75rem 1rem }
  .amount { font-size: 1.375rem }
}
