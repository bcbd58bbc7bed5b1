/* This can reach over the sun, so only its buttons take the pointer, and they stay at the top. */
header {
  z-index: 3;
  display: flex;
  grid-area: 1 / 1;
  align-items: center;
  align-self: start;
  padding: 0.5rem 0.6rem 0.5rem 1rem;
  pointer-events: none;
}

button { align-self: start; color: var(--paper); pointer-events: auto; }
.hint { flex: 1; margin: 0; color: var(--paper); font-size: 0.85rem; }
.for-finger { display: none; }

@media (hover: none) {
  .for-mouse { display: none; }
  .for-finger { display: inline; }
}
