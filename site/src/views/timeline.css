.timeline {
  --row: clamp(15px, min(2.7vh, 19vh / var(--rows)), 28px);
  display: grid;
  grid-template-columns: auto minmax(0, 1fr);
  gap: 12px;
  padding: 12px 20px 26px 16px;
  user-select: none;
  -webkit-user-select: none;
}

/* Large lettering stops growing before the names or the years would run together. */
.names { display: grid; grid-auto-rows: var(--row); align-items: center; font: min(0.85rem, 4.25vw, 0.92 * var(--row))/1 var(--font-heading); text-align: right; }
.plot { position: relative; }
svg, input { position: absolute; inset: 0; width: 100%; height: 100%; }

/* Whatever lands after the last year is cut off, but the axis shows below. */
svg { overflow: visible; clip-path: inset(-6px -5px -24px -12px); }
text { fill: var(--muted-foreground); font-size: min(0.68rem, 3.4vw); text-anchor: middle; }
.century { stroke: #171b36; }
.major { stroke: #2c3258; }
.span { stroke-width: calc(var(--row) * 0.5); opacity: 0.42; }
.journey, .reach { stroke: currentColor; stroke-width: 1.5; stroke-linecap: round; }
.reach { stroke-width: 1; opacity: 0.7; }
.answer .journey { stroke-dasharray: 1 5; stroke-width: 2; }
.landing { fill: #fff; stroke: currentColor; stroke-width: 1.5; }
.lost { fill: var(--background); stroke: var(--destructive); }
.now { stroke: var(--foreground); }

/* The slider can't be seen, and covers the plot, so that the plot itself seems to be dragged. */
input { margin: 0; padding: 0; opacity: 0; appearance: none; cursor: ew-resize; touch-action: pan-y; }
input:disabled { cursor: default; }
input::-webkit-slider-thumb { appearance: none; width: 1px; border: 0; }
input::-moz-range-thumb { width: 1px; border: 0; }
.plot:has(:focus-visible) { outline: 2px solid var(--ring); outline-offset: 4px; border-radius: 2px; }
