.sky {
  position: relative;
  display: grid;
  grid-template-rows: 1fr auto;
  overflow: hidden;
}

/* The chart is as large as fits in its frame, and keeps its shape. Any lower, and its lettering wouldn't fit. */
.frame { position: relative; display: grid; place-items: center; min-height: 280px; margin-block: 14px 6px; container-type: size; }

.chart {
  --plate: #0b0e21;
  --width: min(100cqw, 100cqh * var(--aspect));

  /* Lettering follows the browser's size until it's as crowded as on a phone 320 pixels wide, where
     16 pixels are 28 of the drawing's units. */
  --lettering: min(1rem, max(16px, 28 * var(--width) / var(--units)));

  position: relative;
  isolation: isolate;
  width: var(--width);
  aspect-ratio: var(--aspect);
  outline: none;
  user-select: none;
  -webkit-user-select: none;
}

svg { position: absolute; inset: 0; width: 100%; height: 100%; overflow: visible; }
line { vector-effect: non-scaling-stroke; stroke-linecap: round; }
.beam { stroke: #aab4ee; stroke-opacity: 0.55; stroke-width: 1.5; }
.beam.at-stake { stroke: var(--destructive); stroke-opacity: 1; stroke-width: 2.5; stroke-dasharray: 9 8; }
.stem { stroke: #d5daf7; stroke-dasharray: 1 3; }
.tether { stroke: #d5daf7; }
.foot { fill: #d5daf7; }
.hint { stroke: var(--primary); stroke-opacity: 0.25; stroke-width: 9; }
.draft { stroke: var(--primary); stroke-width: 1.5; stroke-dasharray: 2 6; }

.star, .length { position: absolute; padding: 0; cursor: pointer; }

/* A margin centers it, since `translate` would keep its lettering under the next star's rays. */
.star { width: 48px; height: 48px; margin: -24px; border-radius: 50%; background: none; touch-action: none; }
.star[aria-pressed="true"] { box-shadow: 0 0 0 1.5px currentColor; }

.orb {
  position: absolute;
  inset: 14px;
  border-radius: 50%;
  background: radial-gradient(circle, #fff 30%, currentColor 75%);
  box-shadow: 0 0 10px 2px currentColor, 0 0 44px 12px color-mix(in srgb, currentColor 38%, transparent);
  transition: scale 0.3s, opacity 0.3s, box-shadow 0.3s;
}

/* Two thin rays cross each star. */
.orb::before, .orb::after {
  content: "";
  position: absolute;
  inset: calc(50% - 0.5px) -18px;
  background: linear-gradient(90deg, transparent, currentColor, #fff, currentColor, transparent);
}

.orb::after { rotate: 90deg; }
.star:hover .orb, .star[aria-pressed="true"] .orb { scale: 1.25; }

/* With nobody listening, a star is a faint ring before its people, and a cinder after them. */
.unborn .orb, .gone .orb { scale: 0.7; background: #070917; box-shadow: 0 0 0 2px currentColor; opacity: 0.6; }
.gone .orb { background: #4d5170; box-shadow: none; }
.unborn .orb::before, .unborn .orb::after, .gone .orb::before, .gone .orb::after { content: none; }
.unborn .name { color: color-mix(in srgb, currentColor 65%, var(--plate)); }
.gone .name { color: #8488a8; }

/* Until the first link is drawn, the stars call out to nobody. */
.lonely .star::before {
  content: "";
  position: absolute;
  inset: -60px;
  border: 1px solid currentColor;
  border-radius: 50%;
  opacity: 0;
  pointer-events: none;
  animation: call 4.5s ease-out infinite;
}

.lonely .star:nth-of-type(3n + 2)::before { animation-delay: 1.5s; }
.lonely .star:nth-of-type(3n)::before { animation-delay: 3s; }
@keyframes call { from { scale: 0.12; opacity: 0.7; } }

.name, .years, .tag {
  position: absolute;
  z-index: 1;
  left: 50%;
  translate: -50% 0;
  white-space: nowrap;
}

/* Lettering lies on a solid plate, over every line, ray and ring. */
.name, .years { border-radius: 3px; background: var(--plate); box-shadow: -3px 0 2px var(--plate), 3px 0 2px var(--plate); }
.years { box-shadow: -3px 0 2px var(--plate), 3px 0 2px var(--plate), 0 -3px var(--plate), 0 2px 2px var(--plate); }

.name { z-index: 2; top: 44px; font: calc(1.1 * var(--lettering))/1.07 var(--font-heading); }
.years {
  top: calc(44px + 19 / 16 * var(--lettering));
  color: var(--muted-foreground);
  font-size: calc(0.75 * var(--lettering));
  line-height: 1.1;
}

@container (min-width: 53.75rem) and (min-height: 25rem) {
  .years::before { content: "listens "; }
}

/* A tag holds a star's distance, or its note and its warning, and layout/tag_boxes.stet finds room for it. */
.tag {
  bottom: 100%;
  display: grid;
  justify-items: center;
  width: max-content;
  translate: calc(var(--x) - 50%) var(--y);
  font-size: calc(0.75 * var(--lettering));
  line-height: 1.25;
}

/* Outside a plan, a distance has its star's color, as it may have to stand between two stars. */
.distance { padding: 0 7px; border-radius: 1rem; background: #1c2142; box-shadow: inset 0 0 0 1px; line-height: 1.6; }

.note, .spoils { padding: 0 4px; border-radius: 3px; }
.note { border: 1px solid #4a5288; background: #1c2142; color: var(--foreground); }
.spoils { background: var(--destructive); color: var(--background); font-weight: 600; }
.note.good { border-color: var(--success); background: #10302b; }
.note.lost { border-color: var(--destructive); background: #351a2c; }

/* A link's number. layout/link_numbers.stet keeps room for this size, which holds figures of up to 18 pixels. */
.length {
  z-index: 3;
  translate: -50% -50%;
  width: auto;
  min-width: 42px;
  min-height: 24px;
  border: 1px solid #4a5288;
  border-radius: 1rem;
  background: #0d1026;
  color: #d5daf7;
  font-size: min(0.75 * var(--lettering), 18px);
  line-height: 22px;
  text-align: center;
}

/* The messages show through as they pass. */
.playing .length { opacity: 0.4; }

.length.at-stake { border-style: dashed; }

.length:hover, .length:focus-visible, .length.at-stake {
  border-color: var(--destructive);
  color: var(--destructive);
  text-decoration: line-through;
}

@media (max-width: 900px) {
  /* As grids, Chromium can leave these at their old height when a phone is turned upright. */
  .sky, .frame { display: block; }
  .frame { container-type: inline-size; }
  .chart { --width: 100cqw; }
  .name { font-size: var(--lettering); }
}

@media (prefers-reduced-motion: reduce) {
  .lonely .star::before { content: none; }
}
