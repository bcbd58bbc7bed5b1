.play { --rest: 23rem; --card-height: clamp(4.2rem, (100dvh - var(--rest)) / 3, 8.5rem); }
.is-practice { --rest: 26.5rem; }

h1 { margin: 0; color: var(--gold); font-size: 2rem; font-weight: 400; }
h1 small { color: var(--paper); font-size: 0.55em; font-style: italic; }
.news { min-height: 2lh; margin: 0; font-size: 0.85rem; }

/* A pack keeps its room as it dwindles, so the buttons stay where they are. */
.cards { grid-template-rows: repeat(3, var(--card-height)); animation: arrive 0.45s ease-out; }
.paper { align-content: center; }
.paper :global(.thumbnail) { max-width: calc(var(--card-height) - 1.9rem); }

.prospect {
  display: flex;
  align-items: center;
  justify-content: space-evenly;
  height: 3.2rem;
  text-align: center;
}

.prospect p { margin: 0; color: var(--paper); }
.prospect .gain { flex: 1; color: var(--lilac); font-size: 0.8rem; }
.gain b { display: block; font: 700 1.8rem/1.1 var(--serif); }
.good { color: #6fe3c1; }
.bad { color: #ff8598; }

.tools { display: grid; grid-template-columns: repeat(3, 1fr); gap: 0.6rem; }
.tools button { min-height: 2.75rem; touch-action: manipulation; }

.forecast {
  display: grid;
  grid-template-columns: auto 1fr;
  gap: 0.6rem;
  min-height: 3lh;
  margin: 0;
  font-size: 0.8rem;
}

.forecast :global(svg) { margin-top: 0.2em; }

@keyframes arrive {
  from { opacity: 0; filter: brightness(1.6); }
}

.key { position: absolute; inset: 0.3rem auto auto 0.55rem; color: #6b4a28; font-size: 0.75rem; }

@media (hover: none) {
  .key { display: none; }
}

@media (max-aspect-ratio: 1 / 1), (max-height: 32rem) {
  .play { --card-height: clamp(3.4rem, 7.5dvh, 6rem); gap: 0.35rem; padding-block: 0.5rem; }
  .round { display: flex; align-items: center; gap: 0.8rem; }
  h1 { font-size: 1.4rem; white-space: nowrap; }
  .news, .forecast { min-height: 2lh; font-size: 0.72rem; line-height: 1.3; }
  .cards { grid-template: repeat(2, var(--card-height)) / repeat(5, minmax(0, 1fr)); gap: 0.35rem; }
  .cards .paper { padding: 0.2rem; font-size: 0.75rem; }
  .paper :global(.thumbnail) { max-width: calc(var(--card-height) - 1.4rem); }
  .prospect { height: 1.8rem; }
  .prospect .gain { flex: auto; }
  .gain b { display: inline; font-size: 1.25rem; }
}
