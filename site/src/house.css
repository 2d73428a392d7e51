.house {
  width: min(40rem, 100vw - 1.5rem);
}

header p {
  color: var(--mist);
}

.rooms {
  display: grid;
  grid-template-columns: repeat(auto-fill, minmax(max(5.5rem, 22%), 1fr));
  gap: 0.5rem;
}

.room {
  display: grid;
  justify-items: center;
  align-content: end;
  gap: 0.15rem;
  min-height: 6.5rem;
  padding: 1.2rem 0.4rem 0.6rem;
  border: 1px solid var(--line);
  border-radius: 3.5rem 3.5rem 0.5rem 0.5rem;
  background: var(--glass);
  text-align: center;
  white-space: normal;
}

.room strong {
  font: 600 1rem/1.1 var(--font-heading);
}

.room small {
  color: var(--mist);
}

.room.built {
  background: radial-gradient(circle at 50% 100%, #8a5526, #3f2a26);
}

.room.built small {
  color: var(--cream);
}

.room.free {
  grid-column: 1 / -1;
  min-height: 0;
  padding: 0.7rem;
  border-radius: 0.5rem;
}

.room:hover,
.room[aria-current="true"] {
  border-color: var(--gold);
}

.stars {
  display: inline-flex;
  justify-content: center;
  gap: 0.15em;
}

.earned {
  color: var(--gold);
  fill: currentColor;
}

.unearned {
  opacity: 0.3;
}
