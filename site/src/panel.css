.request,
.controls {
  display: grid;
  gap: 0.7rem;
  align-content: start;
}

/* The breath and the switch share a row. An ending takes no less room, so the frame stays put. */
.controls {
  grid-template-columns: 1fr auto;
  align-items: center;
  min-height: 16.25rem;
}

.controls > :not(.breath, .look-ahead) {
  grid-column: 1 / -1;
}

h2 {
  font: 600 clamp(1.5rem, 4.5vh, 2.3rem) / 1.1 var(--font-heading);
}

.advice {
  font-family: var(--font-heading);
  font-size: 1.1rem;
  font-style: italic;
  line-height: 1.35;
}

.room-size,
.breath {
  display: flex;
  align-items: baseline;
  justify-content: space-between;
  color: var(--mist);
}

.room-size strong {
  font: 600 1.9rem/1 var(--font-heading);
  color: var(--gold);
}

.room-size small {
  font-size: 1.1rem;
  color: var(--cream);
}

.room-size.danger strong {
  color: var(--rose);
}

/* One pip stands for each puff that she asks for. */
.gauge {
  display: flex;
  gap: 2px;
  height: 0.5rem;
}

.gauge i {
  flex: 1;
  border-radius: 4px;
  background: var(--line);
  transition: background 0.3s;
}

.gauge .full {
  background: var(--gold);
}

.gauge.danger .full {
  background: var(--rose);
}

/* These keep room for their longest words, so that nothing moves as they change. */
[role="status"],
#forecast {
  min-height: 2.6em;
  line-height: 1.3;
}

[role="status"] {
  color: var(--mist);
}

[role="status"].hint {
  color: var(--gold);
}

#forecast {
  color: var(--mint);
}

#forecast.danger {
  color: var(--rose);
}

.breath {
  justify-content: start;
  gap: 0.5rem;
}

.breath strong {
  color: var(--cream);
}

.look-ahead {
  display: flex;
  align-items: center;
  min-height: 1.75rem;
}

.sizes {
  display: grid;
  grid-template-columns: repeat(6, minmax(0, 3.75rem));
  justify-content: space-between;
}

.size {
  display: grid;
  grid-template-columns: 100%;
  place-items: center;
  aspect-ratio: 1;
  padding: 0;
  border-radius: 50%;
}

.size span {
  display: grid;
  place-items: center;
  aspect-ratio: 1;
  border: 1.5px solid rgb(190 220 255 / 0.6);
  border-radius: 50%;
  background: radial-gradient(circle at 30% 25%, rgb(255 255 255 / 0.3), transparent 30%);
  box-shadow: inset 3px 3px 8px rgb(120 230 255 / 0.3), inset -3px -3px 8px rgb(255 140 230 / 0.3);
  font: 600 1.1rem/1 var(--font-heading);
}

.size[aria-pressed="true"] span {
  border-color: white;
  background-color: #d6ecff;
  box-shadow: 0 0 14px rgb(150 210 255 / 0.7);
  color: #14203c;
}

.size:disabled {
  opacity: 0.25;
}

/* Deep breath shares Blow's row, so it takes no height from the frame. */
.breathing {
  display: flex;
  gap: 0.5rem;
}

.breathing button {
  min-height: 2.75rem;
}

#blow {
  flex: auto;
  font-size: 1rem;
  font-weight: 600;
}

.buttons {
  display: flex;
  gap: 0.5rem;
}

.buttons button {
  flex: auto;
  min-height: 2.5rem;
}

.ending {
  display: grid;
  gap: 0.7rem;
  padding: 1.1rem;
  border: 1px solid var(--gold);
  border-radius: 1rem;
  background: var(--glass);
  text-align: center;
}

.ending.lost {
  border-color: var(--rose);
}

.prize {
  font-size: 1.8rem;
  line-height: 1;
}

h3 {
  font: 600 1.4rem/1.2 var(--font-heading);
}

/* On a phone the panel is tighter, so that it fits on the screen together with the frame. */
@media (max-width: 40rem), (max-height: 36rem) {
  .request,
  .controls {
    gap: 0.3rem;

    /* The look's text is larger on a touch screen, where the longest lines wouldn't fit. */
    font-size: 0.875rem;
  }

  .controls {
    min-height: 13.25rem;
  }

  /* Her room's size goes beside the level's name. */
  .request {
    grid-template-columns: 1fr auto;
    align-items: baseline;
  }

  .request > * {
    grid-column: 1 / -1;
  }

  .request > h2 {
    grid-area: 1 / 1;
  }

  .request > .room-size {
    grid-area: 1 / 2;
    gap: 0.4rem;
  }

  .request > .gauge {
    grid-row: 2;
  }

  h2 {
    font-size: 1.3rem;
  }

  .advice {
    font-size: 0.95rem;
    line-height: 1.25;
  }

  .room-size strong {
    font-size: 1.3rem;
  }

  .room-size small {
    font-size: 0.95rem;
  }

  .sizes {
    grid-template-columns: repeat(6, minmax(0, 3rem));
  }

  .breathing button {
    min-height: 2.5rem;
  }

  /* This leaves room for a second line, which a win after a deep breath needs. */
  .ending {
    gap: 0.5rem;
  }
}
