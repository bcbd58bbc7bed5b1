.notebook { font-size: 0.8rem; }

h2 {
  display: flex;
  align-items: center;
  gap: 0.4rem;
  margin: 0 0 0.2rem;
  color: var(--paper);
  font-size: 1.05rem;
  font-weight: 400;
}

h2 :global(svg), .mark { color: #ff8598; }
.mark { margin-right: 0.25rem; }

.notebook :global(table) { font-size: inherit; }
.notebook :global(th) { background: var(--plum); }
.notebook :global(:is(th, td)) { min-width: 0; height: 1.8rem; padding: 0 0.25rem; }
.notebook :global(:is(th, td):first-child) { text-align: center; }
.notebook :global(tr) { --row-background: var(--plum); }
.notebook :global(tbody tr:has(button):hover) { --row-background: var(--muted); }
.notebook :global(tbody tr:last-child) { color: var(--paper); font-weight: 700; }

.notebook :global(tbody tr:has([aria-current="true"])) {
  --row-background: var(--accent);
  color: var(--gold);
}

.row-link { padding-inline: 0.5rem; scroll-margin-block: 1rem 4rem; }

.luck { display: flex; justify-content: space-between; margin: 0.2rem 0.25rem 0; }
.luck b { color: var(--paper); }

/* This always has its room, so no row moves when a note is chosen. */
footer {
  display: flex;
  align-items: center;
  justify-content: space-between;
  height: 3.25rem;
  margin-top: 0.3rem;
  padding-inline: 0.5rem;
  border-radius: var(--radius);
  background: var(--muted);
}

footer:has(button) { position: sticky; bottom: calc(-1 * var(--inset)); z-index: 3; }
footer button { min-height: 2.5rem; border: 1px solid var(--gold); color: var(--gold); }
footer p { display: flex; align-items: center; gap: 0.4rem; margin: 0; }
.legend p { color: var(--paper); }

/* These match the pieces that stage_picture.stet draws. */
i { display: grid; flex: none; place-content: center; width: 1rem; height: 1rem; }

.mine {
  border: 2px solid #fffbe6;
  background: repeating-linear-gradient(-45deg, #2f5fe0 0 4px, #fffbe6 0 5px);
}

.best { border: 2px dashed #fffbe6; background: #0c7a55; }
.best::after { content: ""; width: 5px; height: 5px; background: #fffbe6; rotate: 45deg; }

@media (hover: none) {
  .notebook :global(td) { height: 2.5rem; }
}
