.plan-bar { margin-top: -10px; }
p { margin: 0; color: var(--muted-foreground); font-size: 0.85rem; line-height: 1.3; }
.segmented { display: flex; width: 100%; background: var(--background); }
.segmented button { flex: 1; }
.segmented [aria-pressed="true"] { background: var(--accent); box-shadow: 0 0 0 1px var(--muted-foreground); font-weight: 600; }

@media (width > 900px) {
  select, .idle, .above { display: none; }
}

/* Whatever it says, it keeps one height, so that the map below never moves. */
@media (max-width: 900px) {
  .plan-bar {
    display: grid;
    grid-template: 2.5rem 2.5rem / minmax(0, 1fr);
    gap: 4px;
    align-items: center;
    margin: 0;
    padding: 0 16px 6px;
    background: var(--card);
  }

  select { width: 100%; height: 100%; min-height: 0; }
  .beside { display: none; }
}
