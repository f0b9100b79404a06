.app { display: grid; grid-template: auto minmax(0, 1fr) / minmax(0, 1fr); height: 100dvh; min-height: 620px; }

@media (max-width: 860px) {
  .app { height: auto; }
}
