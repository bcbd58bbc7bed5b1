/* The hint can reach over the sun, so only the buttons take the pointer. */
header {
  z-index: 3;
  display: flex;
  grid-area: 1 / 1;
  align-items: center;
  align-self: start;
  padding-inline: 1rem 0.6rem;
  pointer-events: none;
}

/* Your sun stays below this strip, which is as high as a touch screen's buttons. */
.buttons { display: flex; align-items: center; align-self: start; height: var(--toolbar); }
button { color: var(--paper); pointer-events: auto; }
.hint { flex: 1; margin: 0.5rem 0; color: var(--paper); font-size: 0.85rem; }
.for-finger { display: none; }

@media (hover: none) {
  .for-mouse { display: none; }
  .for-finger { display: inline; }
}
