.murmur { opacity: 0.65; }
.trail, .ripple, .cross { fill: none; stroke: currentColor; stroke-width: 2; stroke-linecap: round; vector-effect: non-scaling-stroke; }
.halo { fill: currentColor; opacity: 0.25; }
.comet { fill: #fff; stroke: currentColor; stroke-width: 3; }
.answer .trail { stroke-dasharray: 1 6; stroke-width: 2.5; }
.answer .comet { fill: #070917; }
.lost .trail { opacity: 0.4; }
.cross { stroke: var(--destructive); stroke-width: 2.5; }

@media (prefers-reduced-motion: reduce) {
  .ripple { display: none; }
}
