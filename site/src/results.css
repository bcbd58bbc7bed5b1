.results { --inset: 0.6rem; gap: 0.6rem; padding-block: var(--inset); }
.results > * { animation: reveal 1.2s ease-in; }
.results > button { width: 100%; }

h1 {
  margin: 0.4rem 0 0;
  outline: none;
  color: var(--gold);
  font-size: 1.6rem;
  font-weight: 400;
  line-height: 1.1;
}

ul {
  margin: 0;
  padding: 0;
  border-top: 1px solid var(--edge);
  color: var(--lilac);
  list-style: none;
}

li {
  display: flex;
  align-items: center;
  gap: 0.8rem;
  margin: 0;
  padding-block: 0.15rem;
  border-bottom: 1px solid var(--edge);
}

li b { min-width: 2rem; color: var(--paper); font: 700 1.2rem var(--serif); text-align: right; }

.replay { grid-template-columns: 1fr auto; gap: 0; align-items: baseline; }
.replay input { grid-area: 2 / span 2; }
.replay small { grid-area: 1 / 2; }
.is-settling { pointer-events: none; }

@keyframes reveal {
  from { opacity: 0.1; }
}
