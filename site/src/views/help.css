.rules { margin-top: auto; }
ol { margin: 8px 0 0; padding-left: 1.2rem; color: var(--muted-foreground); font-size: 0.85rem; line-height: 1.4; }
li { margin: 4px 0 0; }
.help { display: grid; gap: 12px; }
.help h2 { margin: 0; font: 1.75rem var(--font-heading); outline: none; }
.help p { margin: 0; color: #c9cde8; }
.help button { justify-self: end; }
