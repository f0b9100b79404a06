.toolbar {
  display: flex;
  flex-wrap: wrap;
  gap: 4px 14px;
  align-items: center;
  padding: 8px 16px;
  border-block: 1px solid var(--border);
  background: var(--card);
}

.budget { display: flex; gap: 10px; align-items: center; margin: 0; white-space: nowrap; }
.left { min-width: 4.7rem; }
.pips { display: flex; gap: 5px; }
.pips i { width: 3px; height: 18px; border-radius: 2px; rotate: 22deg; background: var(--primary); transition: background 0.3s; }
.pips .spent { background: #3a4173; }
.tools { display: flex; gap: 2px; }

/* It always keeps room for the year, so that the bar doesn't wrap when the ages start. */
.transport { display: flex; flex: 1 18.5rem; gap: 4px; align-items: center; justify-content: end; }

.year { margin: 0 12px 0 0; color: var(--muted-foreground); font: min(1rem, 5vw) var(--font-heading); white-space: nowrap; }

.year b {
  display: inline-block;
  min-width: 4ch;
  color: var(--foreground);
  font-size: 1.5em;
  font-weight: 400;
  font-variant-numeric: lining-nums tabular-nums;
}

.play { min-width: 9.5rem; }

@media (900px < width < 1000px) {
  .pips { display: none; }
}

@media (max-width: 900px) {
  .toolbar { justify-content: space-between; padding-inline: 12px; }
  .transport { flex-basis: 100%; }
  .play { flex: 1; min-width: 0; }
}
