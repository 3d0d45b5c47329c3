figure { position: relative; width: var(--cloth-width); max-width: 100%; margin: 0; }

/* The label is sewn on once the weaving has reached it. */
figcaption {
  position: absolute;
  right: 8%;
  bottom: 11%;
  max-width: 84%;
  padding: 0.55rem 0.9rem;
  outline: 1px dashed #8f2230;
  outline-offset: -5px;
  background: #f8f2e0;
  box-shadow: 0 1px 4px rgb(0 0 0 / 0.5);
  color: #2b211a;
  font: bold 0.9rem var(--font-heading);
  letter-spacing: 0.08em;
  rotate: -1.5deg;
}

@media (prefers-reduced-motion: no-preference) {
  figcaption { animation: sew-on 300ms 1400ms backwards; }
}

@keyframes sew-on {
  from { opacity: 0; scale: 1.2; }
}

.takeaways { display: flex; justify-content: center; gap: 0.5rem; }
