@import "stet/look";

@palette { color: #f2c46b; gray: cool }

:root {
  --font-heading: "Iowan Old Style", "Palatino Linotype", Palatino, Georgia, serif;
}

body {
  background: radial-gradient(ellipse at 35% 40%, #1b2440, #0a0d1a 75%) fixed #0a0d1a;
}

canvas {
  display: block;
  width: min(100%, 85dvh);
  aspect-ratio: 1;
}
