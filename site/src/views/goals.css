ul { display: grid; gap: 6px; margin: 8px 0 0; padding: 0; list-style: none; }

.goal {
  display: grid;
  grid-template-columns: auto 1fr;
  gap: 1px 10px;
  align-items: center;
  margin: 0;
  padding: 8px 12px;
  border: 1px solid var(--border);
  border-radius: var(--radius);
  background: var(--muted);
}

.goal :global(svg) { color: var(--muted-foreground); }
