@import "stet/look";

@palette { color: #f2c46b; gray: cool }

:root {
  --font-heading: "Iowan Old Style", "Palatino Linotype", Palatino, Georgia, serif;
  --radius: 12px;
  --secondary: light-dark(#e4e8fa, #252b4d);
  --accent: light-dark(#e4e8fa, #252b4d);
  --muted: light-dark(#e4e8fa, #252b4d);
  --gold: #f2c46b;
  --cream: #f6ecd9;
  --mist: #aab6d3;
  --rose: #ff8d98;
  --mint: #8cffd7;
  --line: rgb(190 210 255 / 0.16);
  --glass: rgb(160 190 255 / 0.07);
}

html {
  background: #0b0e1e;
}

body {
  min-height: 100dvh;
  background: radial-gradient(ellipse at 38% 45%, #232a52, #0b0e1e 75%);
}

h1, h2, h3, p {
  margin-block: 0;
}

/* On a phone everything is in one column, and the frame takes the height that's left over. */
.game {
  --column: clamp(27rem, 100dvh - 27rem, 44rem);
  display: grid;
  grid-template: auto auto minmax(17rem, min(100vw, var(--column))) auto / minmax(0, 1fr);
  align-content: start;
  height: 100dvh;
  max-width: var(--column);
  margin-inline: auto;
  padding: 0.25rem 1rem 0.5rem;
  color: var(--cream);
  background: none;
}

.game > header {
  display: flex;
  align-items: center;
}

h1 {
  margin-inline-end: auto;
  font-size: 1.05rem;
  font-style: italic;
  font-weight: 500;
  letter-spacing: 0;
  color: var(--mist);
}

.stage {
  position: relative;
  display: grid;
  place-content: center;
  container-type: size;
  margin-inline: -1rem;
}

.coaching {
  position: absolute;
  inset: 73% 0 auto;
  font: italic min(4.4cqmin, 1.3rem) var(--font-heading);
  text-align: center;
  pointer-events: none;
}

@media (hover: none) { .with-mouse { display: none } }
@media (hover: hover) { .with-finger { display: none } }

canvas {
  display: block;
  width: 100cqmin;
  aspect-ratio: 1;
  cursor: crosshair;
  touch-action: none;
  user-select: none;
  -webkit-tap-highlight-color: transparent;
}

canvas.grabbing {
  cursor: grab;
}

@media (min-width: 40rem) and (min-aspect-ratio: 5/4) {
  .game {
    grid-template: 1fr auto auto auto 1fr / min(100dvh - 1rem, 100vw - 25rem) 21rem;
    gap: 0 2rem;
    justify-content: center;
    align-content: normal;
    max-width: none;
    height: auto;
    min-height: 100dvh;
    padding: 0.5rem 1rem;
  }

  .stage {
    position: sticky;
    inset-block: 0.5rem;
    grid-area: 1 / 1 / -1;
    align-self: center;
    aspect-ratio: 1;
    width: 100%;
    margin: 0;
  }

  .game > header { grid-area: 2 / 2; margin-bottom: 1.25rem }
  .request { grid-area: 3 / 2; margin-bottom: 1rem }
  .controls { grid-area: 4 / 2 }
}

dialog {
  border: 1px solid var(--line);
  background: #161b36;
  color: var(--cream);
}

dialog > header {
  display: flex;
  justify-content: space-between;
  align-items: start;
}

dialog ul {
  display: grid;
  gap: 0.4rem;
  margin-block: 0.6rem;
}

dialog h2 {
  font: 600 1.6rem/1.2 var(--font-heading);
}
