section { outline: none; }

.samples {
  display: grid;
  grid-template-columns: repeat(auto-fill, minmax(min(13rem, 40vw), 1fr));
  align-items: start;
  gap: 1.5rem 19px;
}

.sample {
  display: grid;
  grid-template-columns: minmax(0, 1fr);
  width: 100%;
  padding: 0;
  text-align: center;
  overflow-wrap: anywhere;
}

.sample b { margin-top: 0.4rem; font-family: var(--font-heading); letter-spacing: 0.06em; }
.sample small { color: var(--gold); }

/* The mask is the zigzag that pinking shears leave. */
.sample canvas {
  width: 100%;
  mask:
    conic-gradient(from 135deg at top, #000 90deg, transparent 0) top / 12px 51% repeat-x,
    conic-gradient(from -45deg at bottom, #000 90deg, transparent 0) bottom / 12px 51% repeat-x;
  transition: rotate 150ms;
}

.sample:hover canvas { rotate: -1.5deg; }

.unfolded {
  --cloth-width: clamp(260px, 42vh, 380px);
  width: fit-content;
  background: var(--linen);
}

.choices { display: flex; justify-content: space-between; margin-top: 0.75rem; }
