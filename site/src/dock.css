/* Every row has a fixed height, since the picture would shift under the pen if the dock grew. */
.dock {
  position: relative;
  display: grid;
  grid-template-columns: minmax(0, 1fr);
  gap: 0.5rem;
  width: min(100%, 72rem);
  margin-inline: auto;
  padding: 0 1.75rem 1rem;
}

/* It floats over the corner of the sky that has no controls or toasts, and a pen draws through it. */
.unsent { position: absolute; bottom: calc(100% + 0.65rem); z-index: 1; padding-inline: inherit; pointer-events: none }
.unsent p {
  width: 7.65rem;
  padding: 0.3rem 0.4rem;
  border: 1px solid #ffd48966;
  border-radius: var(--radius);
  font-size: 0.8rem;
  line-height: 1.25;
  text-align: center;
  color: var(--pale-gold);
  background: #2a2114;
}

.hint {
  display: grid;
  place-items: center;
  height: 1.6rem;
  font: italic 1.15rem/1.15 var(--font-heading);
  text-align: center;
}

/* The window alone sets the timeline's width, or its bars would slide as the legend changed. */
.transport { display: grid; grid-template-columns: auto minmax(0, 1fr); align-items: center; gap: 0.35rem 1.25rem }
.play { grid-row: span 2; width: 6.75rem; height: 2.75rem; border-radius: 2rem; font-size: 1rem }

.desk {
  --row: 2.5rem;
  display: grid;
  grid-template: "shelf shelf shelf controls" var(--row) "order . new words" var(--row) / auto minmax(0, 1fr) auto min(16rem, 44%);
  gap: 0.4rem 0.5rem;
}

.new { grid-area: new }
.new, .words button, .words input { height: var(--row); min-height: 0 }

.words { grid-area: words; position: relative; display: flex; gap: 0.5rem }
.words input { flex: 1; width: 0 }
