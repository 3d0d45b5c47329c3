.word-list {
  display: flex;
  flex-direction: column;
  min-height: 0;
  overflow: hidden;
  border: 1px solid var(--border);
  border-radius: var(--radius);
  background: var(--card);
}

header {
  display: grid;
  grid-template-columns: 1fr auto;
  align-items: center;
  padding: 0.3rem 0.4rem 0.4rem 0.7rem;
}

/* This has a row to itself, so that the words stay put when it gets longer. */
.tally { grid-area: 2 / 1 / auto / -1; font-size: 0.8rem; }

h3 { margin: 0; }

.carry { align-self: stretch; margin: 0 0.5rem 0.5rem; }
.carry:enabled { background: #f0c24b; color: #3a2700; }

.words {
  flex: 1;
  border-top: 1px dashed var(--border);
  overflow-y: auto;
  padding: 0.25rem;
  outline-offset: -2px;
  scrollbar-width: thin;
}

.words p { padding: 0.45rem; }

/* This stays in sight below a long list, and a word that gets the focus scrolls clear of it. */
.none-left { position: sticky; bottom: -0.25rem; margin: 0; background: var(--card); }
.words:has(.none-left) { scroll-padding-bottom: 5rem; }

.hide-switch { grid-column: 1 / -1; justify-self: center; }

/* The letters line up, so that the eye can run down one position. */
.words button {
  display: block;
  width: 100%;
  min-height: 0;
  padding: 0.3rem 0.45rem;
  border-radius: 4px;
  outline-offset: -2px;
  font: 0.92rem/1.25 ui-monospace, Menlo, Consolas, monospace;
  letter-spacing: 0.16em;
  text-align: start;
}

.words .ruled-out { color: var(--muted-foreground); text-decoration: line-through 1px; }
.words button:hover { background: var(--linen); }
.words button[aria-pressed="true"] { background: var(--primary); color: var(--primary-foreground); }

@media (pointer: coarse) {
  .words button { padding-block: 0.5rem; }
}
