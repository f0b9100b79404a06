header {
  display: flex;
  flex-wrap: wrap;
  gap: 6px 20px;
  align-items: center;
  padding: 8px 16px 8px 20px;
  border-bottom: 1px solid var(--border);
}

.title { margin: 0 auto 0 0; font: italic 1.3rem/1.2 var(--font-heading); white-space: nowrap; }
.buttons { display: flex; }
nav { display: flex; align-items: center; gap: 10px; }

.stop {
  position: relative;
  display: grid;
  flex: none;
  place-items: center;
  width: 28px;
  height: 28px;
  border: 1px solid #3a4173;
  border-radius: 50%;
  color: var(--muted-foreground);
  font-size: 0.78rem;
  text-decoration: none;
}

/* The chapters are joined up like a constellation. */
.stop + .stop::before {
  content: "";
  position: absolute;
  right: 100%;
  width: 12px;
  border-top: 1px solid #3a4173;
}

.stop:hover { color: var(--foreground); border-color: var(--foreground); }
.stop[aria-current] { color: var(--foreground); border-color: var(--foreground); box-shadow: 0 0 0 2px var(--background), 0 0 0 3px #eeedf780; }
.stop.solved { background: var(--primary); border-color: var(--primary); color: var(--primary-foreground); font-weight: 600; }

@media (max-width: 900px) {
  header { padding: 8px 12px 10px; column-gap: 4px; }
  .title { font-size: 1.1rem; }
  nav { order: 1; width: 100%; gap: 0; justify-content: space-between; }
  .stop + .stop::before { content: none; }
}
