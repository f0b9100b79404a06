/* It fills the window, and is taller only if large text would leave the map too little room. */
.stage { display: grid; grid-template: auto 1fr / minmax(0, 1fr); min-height: max(100dvh, 620px); outline: none; }
main { display: grid; grid-template-columns: clamp(320px, 29vw, 420px) minmax(0, 1fr); }

aside {
  contain: size;
  display: flex;
  flex-direction: column;
  gap: 20px;
  padding: 22px 20px;
  overflow-y: auto;
  border-right: 1px solid var(--border);
  background: var(--card);
  scrollbar-width: thin;
}

.solved { margin-left: 6px; padding: 2px 8px; border-radius: 1rem; background: var(--primary); color: var(--primary-foreground); letter-spacing: 0; text-transform: none; }
h1 { margin: 4px 0 0; font-size: 1.75rem; line-height: 1.15; }
.story { margin: 10px 0 0; color: #c9cde8; font: 1.05rem/1.45 var(--font-heading); }
.told .story { display: none; }
.standing { display: grid; gap: 20px; }
.record { display: flex; flex: 1; flex-direction: column; }
.board { display: grid; grid-template: minmax(min-content, 1fr) auto auto / minmax(0, 1fr); }

/* In one column, whatever grows or shrinks goes below the map and the timeline, so that neither moves under a finger. */
@media (max-width: 900px) {
  .stage { min-height: 620px; }
  main { display: flex; flex-direction: column; }
  aside, .board { display: contents; }
  .briefing, .standing, .record { padding: 16px; background: var(--card); }
  .standing, .record { order: 1; }
  h1 { font-size: 1.45rem; }
  .told .story { display: block; }
}
