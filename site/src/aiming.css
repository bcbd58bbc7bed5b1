div { position: absolute; inset: 0; z-index: 2; user-select: none; }
.is-holding { cursor: crosshair; touch-action: none; }
div:focus-visible { outline: 1px dashed #fff0c880; outline-offset: 0.4rem; box-shadow: none; }
