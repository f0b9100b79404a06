header { display: flex; align-items: baseline; justify-content: space-between; }
.tally { margin: 0; color: var(--muted-foreground); font-size: 0.8rem; }
.silence { margin: 10px 0 0; color: var(--muted-foreground); font: italic 1rem var(--font-heading); }
ol { margin: 6px -8px 0; padding: 0; list-style: none; }
.entry { margin: 0; border-radius: 8px; animation: arrive 0.5s ease-out; }
.entry:hover, .entry:has(.letters) { background: var(--secondary); }

button {
  display: grid;
  grid-template-columns: 2.1rem 1fr auto;
  gap: 10px;
  align-items: baseline;
  width: 100%;
  padding: 5px 8px;
  text-align: left;
  cursor: pointer;
}

.when, .reply { color: var(--muted-foreground); font-size: 0.8rem; font-variant-numeric: tabular-nums; text-align: right; }
.answered { color: var(--success); }
.letters { padding: 0 10px 10px calc(2.1rem + 18px); }
.letters q { display: block; margin-top: 6px; font: italic 1rem/1.3 var(--font-heading); }
.letters p { margin: 2px 0 0; color: var(--muted-foreground); font-size: 0.8rem; line-height: 1.35; }

@keyframes arrive { from { opacity: 0; } }

@media (pointer: coarse) {
  button { padding-block: 9px; }
}
