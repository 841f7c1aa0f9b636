.shelf {
  grid-area: shelf;
  display: flex;
  gap: min(0.4rem, 0.7vw);
  min-width: 0;
  height: var(--row);
  margin: 0;
  padding: 0;
  list-style: none;
  outline: 0;
}

li {
  flex: 0 1 7.5rem;
  display: flex;
  min-width: 0;
  margin: 0;
  border: 1px solid var(--hairline);
  border-radius: var(--radius);
  background: rgb(255 255 255 / 0.03);
  transition: border-color 0.3s, background 0.3s;
}

li:hover, li.current { border-color: currentColor }
li.current { background: color-mix(in srgb, currentColor 12%, transparent) }

button { display: grid; place-items: center; border-radius: var(--radius); outline-offset: -2px; cursor: pointer }
.show { flex: 1; grid-template: 100% / 100%; min-width: 0; padding: 0.2rem min(0.4rem, 0.4vw); color: inherit }
.show svg { width: 100%; height: 100% }
path { fill: none; stroke: currentColor; stroke-width: 1.1; stroke-linecap: round; stroke-linejoin: round; vector-effect: non-scaling-stroke }

/* A high-contrast theme gives every card the same border and background. */
@media (forced-colors: active) {
  li.current { outline: 2px dashed CanvasText }
}
