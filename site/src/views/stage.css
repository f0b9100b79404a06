.stage { display: grid; grid-template: auto minmax(0, 1fr) / minmax(0, 1fr); height: 100dvh; min-height: 620px; outline: none; }
main { display: grid; grid-template-columns: clamp(320px, 29vw, 420px) minmax(0, 1fr); min-height: 0; }

aside {
  display: flex;
  flex-direction: column;
  gap: 20px;
  padding: 22px 20px;
  overflow-y: auto;
  border-right: 1px solid var(--border);
  background: var(--card);
  scrollbar-width: thin;
}

.board { display: grid; grid-template-rows: minmax(0, 1fr) auto auto; min-height: 0; }

@media (max-width: 860px) {
  .stage { height: auto; }
  main { display: flex; flex-direction: column; }
  aside { gap: 14px; padding: 16px; border: 0; overflow: visible; }
}
