.timeline { --names: 10.5rem; display: grid; gap: 1rem; break-inside: avoid; print-color-adjust: exact }
.timeline > * { margin: 0 }
header { display: flex; flex-wrap: wrap; align-items: baseline; justify-content: space-between; gap: 0.5rem 2rem }

.totals, .legend { display: flex; flex-wrap: wrap; gap: 0.25rem 1.25rem; padding: 0; list-style: none }
.totals li, .legend li { margin: 0 }
.legend { --tone: var(--muted-foreground); color: var(--muted-foreground); font-size: 0.8125rem }

.chart { position: relative; padding-top: 2rem; margin-right: 1rem }
.ticks { position: absolute; inset: 2rem 0 0 var(--names) }
.tick { position: absolute; inset-block: 0; border-left: 1px solid var(--border) }

.tick span {
  position: absolute;
  bottom: calc(100% + 0.25rem);
  width: 3rem;
  translate: -50%;
  color: var(--muted-foreground);
  font-size: 0.75rem;
  line-height: 1.1;
  text-align: center;
}

.lane { position: relative; display: grid; grid-template-columns: var(--names) 1fr; align-items: center; padding-block: 0.3rem }
.name { font-size: 0.875rem; white-space: nowrap }
.track { position: relative; height: 1.125rem }

.bar { position: absolute; inset-block: 0; min-width: 2px; background: var(--fill, var(--tone)); box-shadow: inset 0 0 0 1px var(--tone) }
.held { pointer-events: none }
.pale { --fill: color-mix(in srgb, var(--tone) 14%, var(--card)) }
.striped { --fill: repeating-linear-gradient(135deg, var(--tone) 0 3px, var(--card) 3px 6px) }
.testimony { --fill: transparent }
.testimony.striped { --fill: repeating-linear-gradient(135deg, color-mix(in srgb, var(--tone) 35%, var(--card)) 0 3px, var(--card) 3px 6px) }
.bar.testimony, .keyed.testimony::before { box-shadow: none; outline: 2px dashed var(--tone); outline-offset: -2px }
.agents .name { line-height: 1.2; font-style: italic }
.agents .name small { display: block }

/* An arrowhead says that the bar is still growing. */
.running::after {
  content: "";
  position: absolute;
  inset: 0 auto 0 100%;
  width: 0.5rem;
  background: var(--tone);
  clip-path: polygon(0 0, 100% 50%, 0 100%);
}

.verdict { margin-top: 0.5rem; padding-block: 0.75rem 0.5rem; border-top: 1px solid var(--muted-foreground) }
.verdict .name { font-weight: 650 }
.verdict .track { height: 2rem }

@media screen and (max-width: 48rem) {
  .timeline { --names: 0rem }
  .chart { margin-inline: 0.5rem }
  .lane { grid-template-columns: 1fr }
  .agents .name small { display: inline }
  .tick:nth-child(even) span { display: none }
}
