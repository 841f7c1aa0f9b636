main {
  position: relative;
  display: grid;
  grid-template: minmax(0, 1fr) auto / minmax(0, 1fr);
  height: 100dvh;
  color: var(--starlight);
  background: radial-gradient(ellipse 75% 55% at 42% 38%, #11132b, var(--space));
}

/* The header floats over the empty sky at the corners of the picture. */
header {
  position: absolute;
  inset: 0 0 auto;
  z-index: 1;
  display: flex;
  align-items: start;
  justify-content: space-between;
  gap: 1rem;
  padding: 1.25rem 1.75rem;
  pointer-events: none;
}

h1 { font-size: 1.15rem; font-weight: 400; line-height: 1.15; letter-spacing: 0 }
h1 em { display: block; font-size: 1.75em; color: var(--pale-gold) }
