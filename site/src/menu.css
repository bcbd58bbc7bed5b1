h1 { margin: 0; color: var(--gold); font-size: 3.1rem; font-weight: 400; line-height: 0.98; }
h1 small { color: var(--paper); font-size: 0.5em; font-style: italic; white-space: nowrap; }
.eyebrow { margin-bottom: 0.7rem; }
.segmented { display: flex; width: 100%; background: var(--edge); }
.segmented [aria-pressed="true"] { color: var(--gold); }
.segmented button { flex: auto; padding-inline: 0.4rem; }
.habit { margin-top: 0.5rem; font-size: 0.8rem; }
p.challenge { color: var(--gold); }
.cards { row-gap: 0.25rem; }
.stars { color: var(--gold); letter-spacing: 0.15em; text-align: center; }

@media (max-aspect-ratio: 1 / 1), (max-height: 32rem) {
  h1 { font-size: 2rem; }
  .primary { position: sticky; bottom: 0.5rem; }
  h1 br { display: none; }
  .paper :global(.thumbnail) { max-width: 3.5rem; }
}
