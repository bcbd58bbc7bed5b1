.notebook { font-size: 0.8rem; }

h2 {
  display: flex;
  align-items: center;
  gap: 0.4rem;
  margin: 0 0 0.2rem;
  color: var(--paper);
  font-size: 1.05rem;
  font-weight: 400;
}

h2 :global(svg), .mark { color: #ff8598; }
.mark { margin-right: 0.25rem; }

.notebook :global(table) { font-size: inherit; }
.notebook :global(:is(th, td)) { background: var(--plum); }
.notebook :global(:is(th, td)) { min-width: 0; height: 1.8rem; padding: 0 0.25rem; }
.notebook :global(:is(th, td):first-child) { text-align: center; }

.luck { display: flex; justify-content: space-between; margin: 0.2rem 0.25rem 0; }
.luck b { color: var(--paper); }
