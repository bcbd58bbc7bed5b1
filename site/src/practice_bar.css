.practice { display: flex; align-items: center; justify-content: space-between; }
strong { padding: 0.15rem 0.8rem; border-radius: 1rem; background: #6fe3c1; color: var(--ink); }
