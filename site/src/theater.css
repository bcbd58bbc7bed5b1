/* A booth is a sun, a puppeteer who is a fifth as tall, and a plaque on the ground. */
.theater {
  --ground: 6.75rem;
  --tallest-sun: calc((100cqh - var(--ground) - 4.5rem) / 1.2);
  --sun: min(56cqw, var(--tallest-sun));
  position: absolute;
  inset: 0;
  display: flex;
  align-items: end;
  justify-content: space-evenly;
  overflow: clip;
}

.backdrop {
  position: absolute;
  inset: 0;
  width: 100%;
  height: calc(100% - var(--ground));
}

/* The ground hides the bottom of each sun's glow. */
.theater::after {
  content: "";
  position: absolute;
  inset: auto 0 0;
  height: var(--ground);
  background: var(--ink);
}

.booth {
  flex: none;
  width: calc(var(--sun) * 0.34);
}

.booth.you {
  width: var(--sun);
  margin-inline: -2cqw;
}

.curtain-call .booth {
  flex-shrink: 1;
  width: min(23cqw, var(--tallest-sun) * 0.55);
  margin-inline: 1cqw;
  transition: width 1.2s 1s, margin 1.2s 1s;
}

.curtain-call .winner { width: min(45cqw, var(--tallest-sun) * 0.9); }

.crown {
  position: absolute;
  inset: auto 0 104%;
  z-index: 1;
  display: grid;
  justify-content: center;
  color: var(--gold);
  filter: drop-shadow(0 0 10px #ffb347);
}

.crown :global(svg) { width: max(4.5cqw, 1.5rem); height: auto; fill: currentColor; }

/* This box is exactly the grid. */
.stage {
  position: relative;
  aspect-ratio: 1;
  margin-bottom: 20%;
}

/* The picture has a margin of 7 cells around a grid of 25. */
.stage canvas {
  position: absolute;
  inset: -28%;
  width: 156%;
  max-width: none;
  height: 156%;
  pointer-events: none;
}

.shadows { z-index: 1; }

.plaque {
  position: relative;
  z-index: 1;
  display: grid;
  place-content: center;
  height: var(--ground);
  text-align: center;
}

.plaque h2 { margin: 0; font-size: 1.15rem; font-weight: 400; white-space: nowrap; }
.plaque p { margin: 0; color: var(--muted-foreground); font-size: 0.8rem; }
.plaque span { white-space: nowrap; }
.plaque .expected { color: var(--paper); white-space: nowrap; }
.score { margin-left: 0.15em; color: var(--gold); font-size: 1.6em; }

.pack { display: flex; justify-content: center; animation: pass 0.9s ease-out; }

.pack i {
  width: 0.65rem;
  height: 0.9rem;
  margin-inline: -0.1rem;
  border: 1px solid var(--ink);
  border-radius: 2px;
  background: #d9bf96;
  rotate: 8deg;
}

@keyframes pass {
  from { translate: 36cqw; opacity: 0.3; }
}

/* In a small sky, your sun reaches up to the toolbar, and the rivals tuck in under its curve. */
@container (max-width: 36rem) or (max-height: 22rem) {
  .theater {
    --ground: 4.5rem;
    --tallest-sun: calc((100cqh - var(--ground) - var(--toolbar)) / 1.2);
    --sun: min(79cqw, var(--tallest-sun));
  }

  .booth { width: calc(var(--sun) * 0.24); }
  .theater:not(.curtain-call) .you { margin-inline: -11cqw; }
  .pack { display: none; }
  .plaque h2 { font-size: 0.9rem; line-height: 1.1; }
  .plaque p { font-size: 0.7rem; line-height: 1.15; }
}
