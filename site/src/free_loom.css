.free-loom {
  display: grid;
  grid-template: auto 1fr / minmax(0, 1fr) var(--cloth-width);
  gap: 1.5rem 4rem;
  align-items: start;
}

.cloth { grid-row: span 2; justify-self: center; max-width: 100%; }

form { display: flex; flex-flow: row wrap; align-items: end; gap: 0.75rem; }
label { flex: 1 1 8rem; }
input { width: 100%; height: 3rem; font: 1.3rem var(--font-heading); }
form button { align-self: end; height: 3rem; padding-inline: 2rem; }

.yarns {
  display: grid;
  grid-template-columns: repeat(auto-fill, minmax(4.6rem, 1fr));
  gap: 0.4rem;
  margin: 0;
  padding: 0;
  list-style: none;
}

.yarns li {
  display: grid;
  justify-items: center;
  margin: 0;
  padding: 0.6rem 0 0.4rem;
  border-radius: var(--radius);
  line-height: 1.3;
}

.yarns .used {
  background: var(--card);
  box-shadow: 0 0 0 1px var(--gold), 0 2px 6px rgb(0 0 0 / 0.12);
}

.spool {
  width: 1.7rem;
  height: 2.7rem;
  margin-bottom: 0.35rem;
  border-block: 4px solid #b98a55;
  border-radius: 3px;
  background-image:
    linear-gradient(90deg, rgb(0 0 0 / 0.25), transparent 35% 55%, rgb(0 0 0 / 0.3)),
    repeating-linear-gradient(172deg, transparent 0 2px, rgb(0 0 0 / 0.16) 2px 3px);
}

@media (max-width: 800px) {
  .free-loom { grid-template: none / minmax(0, 1fr); }
}
