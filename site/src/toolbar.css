.toolbar { display: grid; justify-items: end; gap: 0.5rem }
.tools { display: flex; gap: 0.25rem }
.tools, .guest, dialog { pointer-events: auto }
.guest { color: var(--dim); font-size: 0.8rem; text-align: end }

@media (max-width: 44rem) {
  .tools { gap: 0 }
  .tools button { width: min(2.35rem, 10.5vw); min-width: 0; padding: 0 }
  .share :global(svg) { margin: 0 }
  .share span { position: absolute; opacity: 0; font-size: 0 }
}

/* A low, wide window has its empty sky beside the rings, and not above them. */
@media (max-height: 31rem) and (min-width: 35rem) {
  .tools { flex-wrap: wrap; justify-content: end; width: 6.5rem }
  .guest { width: 6.5rem }

  /* There it's in the path of a dragged pin's number. */
  :global(header:has(~ .dock .aim)) .guest { visibility: hidden }
}

/* A second line would reach the timeline. */
@media (max-height: 22rem) {
  .guest span { position: absolute; opacity: 0; font-size: 0 }
}
