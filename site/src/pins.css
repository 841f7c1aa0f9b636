/* A pin's box is the handle round its head. It stops short of the bars, which belong to the slider. */
.pin {
  position: absolute;
  top: -0.6rem;
  z-index: 1;
  width: 1.5rem;
  height: 1.5rem;
  translate: -50% 0;
  cursor: pointer;
  touch-action: none;
  user-select: none;
}

.movable { cursor: grab }
.movable:has(.aim) { z-index: 2; cursor: grabbing }

.pin::before, .pin::after { content: ""; position: absolute; top: 0.6rem; left: 50%; translate: -50% 0; background: currentColor; pointer-events: none }
.pin::before { width: 10px; height: 10px; border-radius: 50%; box-shadow: 0 0 10px currentColor }
.pin::after { width: 2px; height: 2.6rem }

/* It's high enough to clear a fingertip. */
.aim {
  position: absolute;
  bottom: calc(100% + 0.6rem);
  left: 50%;
  translate: -50% 0;
  padding: 0.1rem 0.2rem;
  border-radius: 6px;
  font-size: 0.8rem;
  background: var(--space);
  pointer-events: none;
}

/* In a high-contrast theme a pin keeps its message's color, deepened if the background is light. */
@media (forced-colors: active) {
  .pin::before, .pin::after { forced-color-adjust: none }
  .pin::before { z-index: 1; box-shadow: none }
  .pin::after { box-shadow: 0 0 0 1px Canvas }
}

@media (forced-colors: active) and (prefers-color-scheme: light) {
  .pin::before, .pin::after { background: oklch(from currentColor 0.5 0.2 h) }
}
