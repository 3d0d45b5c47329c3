.how-to-play h2 { outline: none; }
.how-to-play ol { display: grid; gap: 0.4rem; margin-block: 0.75rem 1rem; padding-inline-start: 1.25rem; }

.example {
  display: grid;
  grid-template: ". across" auto "down swatch" auto / 1.5rem 12rem;
  justify-content: center;
  margin-block: 0.75rem;
  font: 1.25rem var(--font-heading);
}

.example canvas { grid-area: swatch; display: block; width: 100%; }
.example div { display: grid; place-items: center; }

.word-across {
  grid-area: across;
  grid-auto-flow: column;
  grid-auto-columns: 1fr;
  padding-inline: 0.66rem;
}

.word-down { grid-area: down; padding-block: 0.66rem; }
