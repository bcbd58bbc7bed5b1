.stage {
  position: relative;
  width: 100%;
  aspect-ratio: 1;
}

/* The picture has a margin of 7 cells around a grid of 25. */
canvas {
  position: absolute;
  inset: -28%;
  width: 156%;
  max-width: none;
  height: 156%;
  pointer-events: none;
}
