ul { display: grid; gap: 6px; margin: 8px 0 0; padding: 0; list-style: none; }
li { margin: 0; }

.goal {
  display: grid;
  grid-template-columns: auto 1fr;
  gap: 1px 10px;
  align-items: center;
  width: 100%;
  padding: 8px 12px;
  color: inherit;
  text-align: left;
  border: 1px solid var(--border);
  border-radius: var(--radius);
  background: var(--muted);
}

.goal :global(svg) { color: var(--muted-foreground); }
.goal small { grid-column: 2; color: var(--muted-foreground); font-size: 0.8rem; line-height: 1.35; }
.met :global(svg) { color: var(--success); }
.missed :global(svg) { color: var(--destructive); }
.missed { border-color: #7a3c55; }
.missed small { color: #e9c9d0; }
.goal:hover, .goal[aria-pressed="true"] { background: var(--accent); }
.goal[aria-pressed="true"] { border-color: var(--muted-foreground); }
