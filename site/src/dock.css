/* Every row has a fixed height, since the picture would shift under the pen if the dock grew. */
.dock {
  position: relative;
  display: grid;
  grid-template-columns: minmax(0, 1fr);
  gap: 0.5rem;
  width: min(100%, 72rem);
  margin-inline: auto;
  padding: 0 1.75rem 1rem;
}

/* It floats over the corner of the sky that has no controls or toasts, and a pen draws through it. */
.unsent { position: absolute; bottom: calc(100% + 0.65rem); z-index: 1; padding-inline: inherit; pointer-events: none }
.unsent p {
  width: 7.65rem;
  padding: 0.3rem 0.4rem;
  border: 1px solid #ffd48966;
  border-radius: var(--radius);
  font-size: 0.8rem;
  line-height: 1.25;
  text-align: center;
  color: #ffe3b0;
  background: #2a2114;
}

.hint {
  display: grid;
  place-items: center;
  height: 1.6rem;
  font: italic 1.15rem/1.15 var(--font-heading);
  text-align: center;
}

/* A dragged pin's number takes its place. */
.dock:has(:global(.aim)) .hint { visibility: hidden }

/* The window alone sets the timeline's width, or its bars would slide as the legend changed. */
.transport { display: grid; grid-template-columns: auto minmax(0, 1fr); align-items: center; gap: 0.35rem 1.25rem }
.play { grid-row: span 2; width: 6.75rem; height: 2.75rem; border-radius: 2rem; font-size: 1rem }

.desk {
  --row: 2.5rem;
  display: grid;
  grid-template: "shelf shelf shelf controls" var(--row) "order . new words" var(--row) / auto minmax(0, 1fr) auto min(16rem, 44%);
  gap: 0.4rem 0.5rem;
}

.new { grid-area: new }
.new, .words button, .words input { height: var(--row); min-height: 0 }

.words { grid-area: words; position: relative; display: flex; gap: 0.5rem }
.words input { flex: 1; width: 0 }

/* The shelf gets a row of its own. */
@media (max-width: 35rem) {
  .desk {
    --row: 2.25rem;
    grid-template: "shelf shelf shelf" var(--row) "controls controls order" var(--row) "new words words" var(--row) / auto minmax(0, 1fr) 22%;
    gap: 0.25rem 0.4rem;
  }
}

@media (max-width: 44rem) {
  .dock { gap: 0.4rem; padding: 0 0.9rem 0.6rem }
  .hint { height: 2.5rem; font-size: 1.05rem; text-wrap: balance }
  .transport { column-gap: 0.75rem }
  .play { width: 2.75rem; padding: 0 }
  .play :global(svg) { margin: 0 }
  .play span { position: absolute; opacity: 0; font-size: 0 }
  .new { padding-inline: 0.6rem }
}

/* The legend is too long to fit beside the Play button, so it runs under it. The box for typing
   gets what room its neighbors can spare. */
@media (max-width: 24rem) {
  .new, .words button { padding-inline: 0.4rem; font-size: 0.8rem }
  .new :global(svg) { display: none }
  .words { gap: 0.4rem }
  .words input { padding-inline: 0.5rem }
  .play { grid-row: auto }
  .transport > :global(.legend) { grid-column: 1 / -1; gap: 0 }
}

/* A phone on its side needs all of its height for the picture. */
@media (max-height: 31rem) {
  .dock { gap: 0.2rem; padding-bottom: 0.3rem }
  .hint { display: none }
  .desk { --row: 2.25rem; row-gap: 0.2rem }
}

/* With no hint between them, a dragged pin's number would pass under the notice. */
@media (max-height: 31rem) and (max-width: 44rem) {
  .dock:has(:global(.aim)) .unsent { translate: 0 -2.1rem }
}

@media (max-height: 22rem) {
  .desk { --row: 2rem }
}
