@import "stet/look";

@palette { color: #ffc861 }

:root {
  --ink: #190f24;
  --plum: #241735;
  --edge: #43305c;
  --lilac: #c3b4d8;
  --gold: #ffc861;
  --paper: #fff0c8;
  --serif: "Iowan Old Style", "Palatino Linotype", Palatino, Georgia, "Liberation Serif", serif;
  --shortest-sky: 18.75rem;
  --toolbar: 2.75rem;
  --font-heading: var(--serif);
}

/* The page is always dark. */
.dark {
  --background: var(--ink);
  --card: var(--plum);
  --popover: var(--plum);
  --muted: #31214a;
  --secondary: #3a2952;
  --accent: var(--edge);
  --border: var(--edge);
  --muted-foreground: var(--lilac);
}

body { background: var(--ink); }
h1, h2, h3 { font-family: var(--serif); letter-spacing: 0; }

/* Every screen is a sky with a panel beside it. */
main {
  display: grid;
  grid-template: minmax(0, 1fr) / minmax(0, 1fr) clamp(20rem, 27vw, 27rem);
  height: 100dvh;
  min-height: var(--shortest-sky);
}

.sky { position: relative; grid-area: 1 / 1; container-type: size; }

.panel {
  display: flex;
  flex-direction: column;
  justify-content: safe center;
  gap: clamp(0.5rem, 2.4vh, 1.5rem);
  max-width: none;
  padding: 1rem 1.5rem;
  overflow: hidden auto;
  border-left: 1px solid var(--edge);
  background: linear-gradient(var(--plum), var(--ink));
}

.panel > * { flex: none; }
:where(.panel) p { color: var(--lilac); }

.eyebrow {
  color: var(--lilac);
  font: 600 0.72rem var(--font-sans);
  letter-spacing: 0.12em;
  text-transform: uppercase;
}

button.primary {
  min-height: 2.75rem;
  background: var(--gold);
  color: var(--ink);
  font-weight: 700;
}

.panel > button.primary { width: 100%; }

/* Requests and cutouts are both shown on cards of paper. */
.cards { display: grid; grid-template-columns: repeat(3, minmax(0, 1fr)); gap: 0.6rem; }

button.paper {
  position: relative;
  display: grid;
  grid-template-columns: minmax(0, 1fr);
  justify-items: center;
  gap: 0;
  padding: 0.4rem 0.3rem;
  border-radius: 0.5rem;
  background: radial-gradient(circle at 50% 40%, #f6e8c8, #d9bf96);
  box-shadow: inset 0 0 0 3px #efe0be, inset 0 0 0 4px #a67c4a80, 0 3px 8px #0007;
  color: var(--ink);
  font: 0.9rem var(--serif);
  transition: box-shadow 0.15s;
  user-select: none;
}

button.paper:hover {
  box-shadow: inset 0 0 0 3px #fff8e0, inset 0 0 0 4px #a67c4a, 0 0 12px #ffc86170;
}

button.paper[aria-pressed="true"] {
  background: radial-gradient(circle at 50% 40%, #fff6cf, #f7a440);
  box-shadow: 0 0 0 2px #fff6cf, 0 0 20px #ffb347b0;
  font-weight: 700;
}

.thumbnail { width: 100%; aspect-ratio: 1; }

/* In a narrow panel, the notes' five columns need some of its margin. */
@media (max-width: 80rem) {
  .results { padding-inline: 0.8rem; }
}

/* In a tall or narrow window, the panel goes under the sky. */
@media (max-aspect-ratio: 1 / 1), (max-width: 32rem) {
  main {
    grid-template: minmax(clamp(var(--shortest-sky), 55dvh, 92vw), 1fr) auto / minmax(0, 1fr);
    height: auto;
    min-height: 100dvh;
  }

  .panel {
    gap: 0.5rem;
    padding: 0.6rem max(0.8rem, 50vw - 19rem);
    border-top: 1px solid var(--edge);
    border-left: none;
    overflow: visible;
    font-size: 0.875rem;
  }

  /* The results scroll by themselves, so that your sun stays in view as you choose notes. */
  main:has(.results) { height: 100dvh; min-height: calc(var(--shortest-sky) + 9rem); }
  .panel.results { position: relative; overflow: hidden auto; }
}

@media (prefers-reduced-motion: reduce) {
  * { animation: none !important; transition: none !important; }
}
