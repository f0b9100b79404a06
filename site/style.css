@import "stet/look";

@palette { color: #f2c879; gray: cool }

/* It's always night here. Each view's own styles are in the .css file beside it. */
:root.dark {
  --background: #090b1a;
  --card: #10132a;
  --popover: #161a36;
  --muted: #161a36;
  --secondary: #1c2142;
  --accent: #262c54;
  --border: #262b4d;
  --foreground: #eeedf7;
  --muted-foreground: #a3a9cc;
  --primary: #f2c879;
  --primary-hover: #ffdc99;
  --primary-foreground: #1d1503;
  --primary-text: #f2c879;
  --ring: #f2c879;
  --font-heading: "Iowan Old Style", "Palatino Linotype", Palatino, Georgia, "Liberation Serif", serif;
  --radius: 10px;
}

h1, h2 { font-weight: 500; letter-spacing: 0; }

.eyebrow {
  margin: 0;
  color: var(--muted-foreground);
  font: 600 0.7rem/1.4 var(--font-sans);
  letter-spacing: 0.14em;
  text-transform: uppercase;
}

/* Toasts keep to the left, clear of the map and its controls. */
.toasts { --toasts-inset: auto auto 1rem 1rem; }

/* Here they can't, and a pile of them from quick replacements would hide the lowest stars.
   views/notices.stet dismisses the older ones, but may be a frame late. */
@media (max-width: 900px) {
  .toast[data-kind=info] ~ .toast[data-kind=info] { display: none; }
}
