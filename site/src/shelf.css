.shelf {
  flex: 1;
  display: flex;
  gap: 0.4rem;
  min-width: 0;
  height: 2.5rem;
  margin: 0;
  padding: 0;
  overflow-x: auto;
  scrollbar-width: none;
  list-style: none;
  outline: 0;
}

li {
  flex: 0 1 7.5rem;
  display: flex;
  min-width: 3.25rem;
  margin: 0;
  border: 1px solid var(--hairline);
  border-radius: var(--radius);
  background: rgb(255 255 255 / 0.03);
  transition: border-color 0.3s, background 0.3s;
}

li:hover, li.current { border-color: currentColor }
li.current { background: color-mix(in srgb, currentColor 12%, transparent) }

button { display: grid; place-items: center; border-radius: var(--radius); outline-offset: -2px; cursor: pointer }
.show { flex: 1; grid-template: 100% / 100%; min-width: 0; padding: 0.2rem 0.4rem; color: inherit }
.show svg { width: 100%; height: 100% }
path { fill: none; stroke: currentColor; stroke-width: 1.1; stroke-linecap: round; stroke-linejoin: round; vector-effect: non-scaling-stroke }

.erase { flex: none; width: 1.5rem; color: var(--dim); font-size: 0.75rem }
.erase:hover { color: white }
