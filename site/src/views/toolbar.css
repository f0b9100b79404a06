.toolbar {
  display: flex;
  gap: 4px 14px;
  align-items: center;
  padding: 8px 16px;
  border-block: 1px solid var(--border);
  background: var(--card);
}

.budget { display: flex; gap: 10px; align-items: center; margin: 0; white-space: nowrap; }
.left { min-width: 4.7rem; }
.pips { display: flex; gap: 5px; }
.pips i { width: 3px; height: 18px; border-radius: 2px; rotate: 22deg; background: var(--primary); transition: background 0.3s; }
.pips .spent { background: #3a4173; }
.tools { display: flex; gap: 2px; }

@media (max-width: 860px) {
  .toolbar { flex-wrap: wrap; justify-content: space-between; padding-inline: 12px; }
}
