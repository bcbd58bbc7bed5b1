@import "stet/look";

@palette { color: #8a63d2 }

:root {
  --ink: #190f24;
  --gold: #ffc861;
  --paper: #fff0c8;
  --font-heading: "Iowan Old Style", "Palatino Linotype", Palatino, Georgia, "Liberation Serif", serif;
}

body { background: var(--ink); }

main { display: grid; height: 100dvh; }

.sky { position: relative; container-type: size; }
