.help { width: min(48rem, 100vw - 1.5rem); max-width: none; }
.primary { position: sticky; bottom: 0; }

.topics { display: flex; flex-wrap: wrap; gap: 0 2.5rem; margin-block: 0 1rem; }
section { flex: 1 1 15rem; }
section:first-child { flex-basis: 21rem; }

h2 { outline: none; color: var(--gold); font-size: 2rem; font-weight: 400; }
h3 { margin: 1rem 0 0.2rem; color: var(--paper); font-size: 1.2rem; }
p { margin: 0 0 0.5rem; color: var(--lilac); }

ul { margin: 1rem 0 0; padding: 0; list-style: none; }
li { display: flex; align-items: center; gap: 0.7rem; margin-block: 0.4rem; }
i { flex: none; width: 1.5rem; height: 1.5rem; border: 2px solid var(--paper); }
.bare { background: #f7a440; }
.matched { background: var(--ink); }
.spilled { background: #8c1f3f; }
.at-risk { background: radial-gradient(circle, #a99db5 45%, var(--paper) 50%); }
