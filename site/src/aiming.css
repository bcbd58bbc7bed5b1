div { position: absolute; inset: 0; z-index: 2; border-radius: 1rem; user-select: none; }
.is-holding { cursor: crosshair; touch-action: none; }
