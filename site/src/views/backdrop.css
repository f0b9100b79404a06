svg {
  position: absolute;
  inset: 0;
  width: 100%;
  height: 100%;
  fill: #dfe4ff;
  pointer-events: none;
  background:
    radial-gradient(42% 46% at 16% 78%, #5b2a6b40, transparent),
    radial-gradient(46% 40% at 52% 50%, #2c3a8f42, transparent),
    radial-gradient(40% 48% at 88% 22%, #14647a3d, transparent),
    #070917;
}
