.hanging {
  display: block;
  width: var(--cloth-width);
  max-width: 100%;
  filter: drop-shadow(0 8px 8px rgb(40 20 0 / 0.3));
}
