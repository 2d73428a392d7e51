@import "stet/look";

@palette { color: #f2c46b; gray: cool }

:root {
  --font-heading: "Iowan Old Style", "Palatino Linotype", Palatino, Georgia, serif;
  --radius: 12px;
  --gold: #f2c46b;
  --cream: #f6ecd9;
  --mist: #aab6d3;
  --rose: #ff8d98;
  --line: rgb(190 210 255 / 0.16);
  --glass: rgb(160 190 255 / 0.07);
}

body {
  background: radial-gradient(ellipse at 38% 45%, #232a52, #0b0e1e 75%) fixed #0b0e1e;
}

h1, h2, h3, p {
  margin-block: 0;
}

/* On a phone everything is in one column, with the frame in the middle. */
.game {
  display: grid;
  gap: 0.6rem;
  max-width: 36rem;
  margin-inline: auto;
  padding: 0.6rem 1rem 1rem;
  color: var(--cream);
  background: none;
}

.game > header {
  display: flex;
  align-items: center;
}

h1 {
  margin-inline-end: auto;
  font-size: 1.05rem;
  font-style: italic;
  font-weight: 500;
  letter-spacing: 0;
  color: var(--mist);
}

.stage {
  margin-inline: -1rem;
}

canvas {
  display: block;
  width: 100%;
  aspect-ratio: 1;
  cursor: crosshair;
  touch-action: none;
  user-select: none;
  -webkit-tap-highlight-color: transparent;
}

@media (min-width: 40rem) and (min-aspect-ratio: 5/4) {
  .game {
    grid-template: 1fr auto auto auto 1fr / min(100dvh - 1rem, 100vw - 25rem) 21rem;
    gap: 0 2rem;
    justify-content: center;
    max-width: none;
    min-height: 100dvh;
    padding: 0.5rem 1rem;
  }

  .stage {
    position: sticky;
    top: 0.5rem;
    grid-area: 1 / 1 / -1;
    align-self: center;
    margin: 0;
  }

  .game > header { grid-area: 2 / 2; margin-bottom: 1.25rem }
  .request { grid-area: 3 / 2; margin-bottom: 1rem }
  .controls { grid-area: 4 / 2; min-height: 13rem }
}

dialog {
  border: 1px solid var(--line);
  background: #161b36;
  color: var(--cream);
}

dialog > header {
  display: flex;
  justify-content: space-between;
  align-items: start;
}

dialog h2 {
  font: 600 1.6rem/1.2 var(--font-heading);
}
