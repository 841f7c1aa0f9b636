.timeline { position: relative; isolation: isolate; height: 2.6rem; border-radius: 4px }
.timeline:has(:focus-visible) { outline: 2px solid var(--ring); outline-offset: 3px }

.bars { position: absolute; inset: 0.9rem 0 0; display: flex; align-items: end }
.bars span {
  flex: 1;
  background: linear-gradient(#7b7fae, #33365c) center / 58% 100% no-repeat;
  transition: height 0.5s;
}

.playhead, .suggestion { position: absolute; top: 0; translate: -50% 0 }
.suggestion { font-size: 0.85rem; line-height: 0.8rem }
.playhead {
  z-index: 1;
  pointer-events: none;
  top: 0.7rem;
  bottom: -0.3rem;
  width: 4px;
  border-radius: 2px;
  background: white;
  box-shadow: 0 0 0 1px var(--space), 0 0 12px white;
}

/* The real slider lies unseen over the drawing. Its thumb is one bar wide, so that the two agree. */
input { position: absolute; inset: 0; width: 100%; height: 100%; margin: 0; padding: 0; opacity: 0; appearance: none; cursor: pointer }
input::-webkit-slider-thumb { appearance: none; width: calc(100% / 127); height: 2.6rem; border: 0 }
input::-moz-range-thumb { width: 4px; height: 2.6rem; border: 0 }

.legend { display: flex; gap: 1.25rem; color: var(--dim); font-size: 0.78rem; white-space: nowrap; font-variant-numeric: tabular-nums }
.now { margin-inline-end: auto }

/* A high-contrast theme blanks all backgrounds. Halfway between its two colors stands out from both. */
@media (forced-colors: active) {
  .bars span, .playhead { forced-color-adjust: none }
  .bars span { --bar: color-mix(in srgb, CanvasText, Canvas); background-image: linear-gradient(var(--bar), var(--bar)) }
  .playhead { background: CanvasText; box-shadow: 0 0 0 1px Canvas }
}
