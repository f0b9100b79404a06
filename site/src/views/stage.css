.stage { display: grid; grid-template: auto minmax(0, 1fr) / minmax(0, 1fr); height: 100dvh; min-height: 620px; outline: none; }
main { display: grid; grid-template-columns: clamp(320px, 29vw, 420px) minmax(0, 1fr); min-height: 0; }

aside {
  display: flex;
  flex-direction: column;
  gap: 20px;
  padding: 22px 20px;
  overflow-y: auto;
  border-right: 1px solid var(--border);
  background: var(--card);
  scrollbar-width: thin;
}

h1 { margin: 4px 0 0; font-size: 1.75rem; line-height: 1.15; }
.story { margin: 10px 0 0; color: #c9cde8; font: 1.05rem/1.45 var(--font-heading); }
.board { display: grid; grid-template-rows: minmax(0, 1fr) auto auto; min-height: 0; }

@media (max-width: 860px) {
  .stage { height: auto; }
  main { display: flex; flex-direction: column; }
  aside { gap: 14px; padding: 16px; border: 0; overflow: visible; }
  h1 { font-size: 1.45rem; }
}
