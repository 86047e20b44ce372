.pad { display: grid; gap: 0.5rem; margin-top: 1.75rem }
.pad p { margin: 0 }
.tiles { display: grid; grid-template-columns: repeat(9, minmax(0, 1fr)); gap: 0.5rem }

.tile {
  display: grid;
  place-content: center;
  justify-items: center;
  padding: 0.625rem 0.25rem;
  border: 1px solid color-mix(in srgb, var(--tone) 35%, var(--card));
  border-radius: var(--radius);
  background: color-mix(in srgb, var(--tone) 6%, var(--card));
  text-align: center;
  white-space: normal;
}

.tile:hover { border-color: var(--tone) }
.tile :global(svg) { width: 1.375rem; height: 1.375rem; margin-bottom: 0.25rem; color: var(--tone) }
.tile b { font-size: 0.8125rem; font-weight: 600; line-height: 1.25 }
.tile small { color: var(--muted-foreground); font-size: 0.75rem }

.tile.lit { background: var(--tone); color: var(--background) }
.tile.lit small, .tile.lit :global(svg) { color: inherit }

@media (max-width: 64rem) { .tiles { grid-template-columns: repeat(3, minmax(0, 1fr)) } }
