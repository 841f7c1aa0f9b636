@import "stet/look";

@palette { color: #ffd489; gray: cool }

:root {
  --space: #05060f;
  --starlight: #efe9dd;
  --dim: #a3a3b8;
  --hairline: rgb(255 255 255 / 0.12);
  --font-heading: "Iowan Old Style", "Palatino Linotype", Palatino, Georgia, serif;
  --radius: 10px;
}

body { background: var(--space) }

main {
  position: relative;
  display: grid;
  grid-template: minmax(0, 1fr) auto / minmax(0, 1fr);
  height: 100dvh;
  color: var(--starlight);
  background: radial-gradient(ellipse 75% 55% at 42% 38%, #11132b, var(--space));
}

/* The header floats over the empty sky at the corners of the picture. */
main > header {
  position: absolute;
  inset: 0 0 auto;
  z-index: 1;
  display: flex;
  align-items: start;
  justify-content: space-between;
  gap: 1rem;
  padding: 1.25rem 1.75rem;
  pointer-events: none;
}

h1 { font-size: 1.15rem; font-weight: 400; line-height: 1.15; letter-spacing: 0 }
h1 em { display: block; font-size: 1.75em; color: #ffe3b0 }

.stage { position: relative; overflow: hidden; cursor: crosshair; touch-action: none; user-select: none }
.stage canvas { position: absolute; inset: 0; width: 100%; height: 100% }
#glow { filter: blur(8px) saturate(1.8); mix-blend-mode: screen }

/* At the bottom, a toast would cover the controls. */
.toasts { --toasts-inset: 4rem 1.75rem auto auto }

dialog, .toast, [role=menu] { background: #14162c }

.help { width: 34rem; line-height: 1.55 }
.help h2 { font: italic 1.7rem var(--font-heading) }
.help p { color: var(--starlight) }
.help strong { color: #ffe3b0 }

@media (max-width: 44rem) {
  main > header { gap: 0; padding: 0.9rem }
  h1 { font-size: min(0.85rem, 3.6vw); white-space: nowrap }
  .toasts { --toasts-inset: 4rem 0.9rem auto auto }
}

@media (max-width: 60rem) and (min-height: 31rem) {
  .stage { margin-top: 3.5rem }
}

@media (max-height: 31rem) and (min-width: 35rem) {
  main > header { padding: 0.6rem 1rem }
  h1 { font-size: 0.85rem }
}
