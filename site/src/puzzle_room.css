.room {
  display: grid;
  grid-template:
    "brief lists cloth" auto
    "loom lists cloth" auto
    "actions lists cloth" 1fr / minmax(0, 1fr) 18rem var(--cloth-width);
  gap: 0.7rem 2rem;
}

.brief { grid-area: brief; display: grid; gap: 0.15rem; }
.brief > * { margin: 0; }
.revealed-letter b { color: var(--gold); }

.loom { grid-area: loom; display: flex; flex-direction: column; gap: 0.6rem; }

/* This has room for two lines, so that the buttons stay put when it changes. */
.verdict {
  display: grid;
  place-content: center;
  min-height: 3.1rem;
  margin: 0;
  padding-inline: 0.75rem;
  border-radius: var(--radius);
  font: 1.05rem/1.25 var(--font-heading);
  text-align: center;
}

.verdict.won { background: #1d5a3a; color: white; }

.actions {
  grid-area: actions;
  align-self: start;
  display: grid;
  grid-template-columns: repeat(3, minmax(0, 1fr));
  gap: 0.5rem;
}

.actions button { width: 100%; min-height: 2.6rem; }
.actions .start-over { grid-column: 1 / -1; justify-self: center; width: auto; }

/* The lists are as tall as what's beside them, and scroll. */
.lists {
  grid-area: lists;
  display: grid;
  grid-template: minmax(0, 1fr) auto / repeat(2, minmax(0, 1fr));
  gap: 0.5rem;
  contain: size;
}

.cloth { grid-area: cloth; }
.caption { margin: 0.25rem 0 0; text-align: center; }

@media (max-width: 1120px) {
  .room {
    grid-template: "brief lists" auto "loom lists" auto "actions lists" auto "cloth cloth" auto / minmax(0, 32rem) 18rem;
    justify-content: center;
  }

  .cloth { justify-self: center; max-width: min(100%, var(--cloth-width)); margin-top: 1rem; }
}

@media (max-width: 700px) {
  .room {
    grid-template: "brief" auto "loom" auto "lists" 19rem "actions" auto "cloth" auto / minmax(0, 28rem);
  }

  .brief h2 { font-size: 1.25rem; }
}
