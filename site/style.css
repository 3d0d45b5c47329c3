@import "stet/look";

@palette { color: #8f2230; gray: warm }

:root {
  --font-heading: "Iowan Old Style", "Palatino Linotype", Palatino, Georgia, "Liberation Serif", serif;
  --radius: 6px;
  --linen: light-dark(#f6f0e4, #1d1916);
  --gold: light-dark(#94660a, #e5b94e);
  --secondary: light-dark(#f1e7d2, #302a25);
  --accent: light-dark(#f7e7c1, #352f29);
  --cloth-width: clamp(300px, 65svh - 7rem, 380px);
}

html, body { background: var(--linen); }
h2, h3 { font-family: var(--font-heading); letter-spacing: 0; }
h2 { font-size: 1.45rem; }
h3 { font-size: 1.15rem; }

.segmented { background: var(--secondary); }

.page { max-width: 1280px; margin-inline: auto; padding: 0 clamp(0.75rem, 2.5vw, 2rem) 1rem; }

.masthead {
  display: flex;
  flex-wrap: wrap;
  align-items: center;
  gap: 0.25rem 1.5rem;
  padding-block: 0.9rem 1.1rem;
}

.masthead > * { margin-block: 0; }
.masthead h1 { flex: 1; font-size: clamp(1.45rem, 3vw, 2rem); white-space: nowrap; }
