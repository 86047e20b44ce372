.next-step {
  display: flex;
  flex-wrap: wrap;
  align-items: center;
  gap: 0.5rem 0.625rem;
  min-height: 3rem;
  margin-top: 0.75rem;
  padding: 0.5rem 1.25rem;
  border-radius: var(--radius);
  background: color-mix(in srgb, var(--primary) 9%, var(--background));
}

p { flex: 1 1 14rem; max-width: none; margin: 0 }
button { border: 1px solid var(--border); background: var(--background) }
