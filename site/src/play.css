.play { --card-height: clamp(4.2rem, (100dvh - 23rem) / 3, 8.5rem); }

h1 { margin: 0; color: var(--gold); font-size: 2rem; font-weight: 400; }
h1 small { color: var(--paper); font-size: 0.55em; font-style: italic; }
.news { min-height: 2lh; margin: 0; font-size: 0.85rem; }

/* A pack keeps its room as it dwindles, so the buttons stay where they are. */
.cards { grid-template-rows: repeat(3, var(--card-height)); animation: arrive 0.45s ease-out; }
.paper { align-content: center; }
.paper :global(.thumbnail) { max-width: calc(var(--card-height) - 1.9rem); }

.prospect { display: flex; align-items: center; justify-content: space-evenly; height: 3.2rem; text-align: center; }
.prospect p { margin: 0; color: var(--paper); }
.prospect .gain { flex: 1; color: var(--lilac); font-size: 0.8rem; }
.gain b { display: block; font: 700 1.8rem/1.1 var(--serif); }
.good { color: #6fe3c1; }
.bad { color: #ff8598; }

.tools { display: grid; grid-template-columns: repeat(3, 1fr); gap: 0.6rem; }
.tools button { min-height: 2.75rem; touch-action: manipulation; }

.forecast { display: grid; grid-template-columns: auto 1fr; gap: 0.6rem; min-height: 3lh; margin: 0; font-size: 0.8rem; }
.forecast :global(svg) { margin-top: 0.2em; }

@keyframes arrive {
  from { opacity: 0; filter: brightness(1.6); }
}

.key { position: absolute; inset: 0.3rem auto auto 0.55rem; color: #6b4a28; font-size: 0.75rem; }

@media (hover: none) {
  .key { display: none; }
}
