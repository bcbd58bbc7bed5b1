.results > * { animation: reveal 1.2s ease-in; }
.results > button { width: 100%; }

h1 {
  margin: 0.4rem 0 0;
  outline: none;
  color: var(--gold);
  font-size: 2.4rem;
  font-weight: 400;
  line-height: 1.1;
}

ul {
  margin: 0;
  padding: 0;
  border-top: 1px solid var(--edge);
  color: var(--lilac);
  list-style: none;
}

li {
  display: flex;
  align-items: center;
  gap: 0.8rem;
  margin: 0;
  padding-block: 0.4rem;
  border-bottom: 1px solid var(--edge);
}

li b { min-width: 3rem; color: var(--paper); font: 700 1.6rem var(--serif); text-align: right; }

@keyframes reveal {
  from { opacity: 0.1; }
}

@media (max-aspect-ratio: 1 / 1), (max-height: 32rem) {
  h1 { font-size: 1.6rem; }
}
