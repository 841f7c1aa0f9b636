/* Every row has a fixed height, since the picture would shift under the pen if the dock grew. */
.dock {
  display: grid;
  grid-template-columns: minmax(0, 1fr);
  gap: 0.5rem;
  width: min(100%, 72rem);
  margin-inline: auto;
  padding: 0 1.75rem 1rem;
}

.hint {
  display: grid;
  place-items: center;
  height: 1.6rem;
  font: italic 1.15rem/1.15 var(--font-heading);
  text-align: center;
}

.transport { display: flex; align-items: center; gap: 1.25rem }
.cycle { flex: 1; min-width: 0; display: grid; gap: 0.35rem }
.play { width: 6.75rem; height: 2.75rem; border-radius: 2rem; font-size: 1rem }

.desk { display: flex; align-items: center; gap: 0.5rem; height: 2.75rem }
.new, .words button, .words input { height: 2.5rem }

.words { position: relative; display: flex; gap: 0.5rem }
.words input { width: 11.5rem }
.words p {
  position: absolute;
  inset: auto 0 calc(100% + 0.5rem) auto;
  width: max-content;
  max-width: 90vw;
  padding: 0.5rem 0.75rem;
  border: 1px solid #ff9fbd66;
  border-radius: var(--radius);
  color: #ffd0de;
  background: #2a1424;
}
