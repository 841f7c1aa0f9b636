.color { flex: none; width: 2rem; min-width: 0; height: var(--row); min-height: 0; padding: 0 }

.swatch { flex: none; display: grid; place-items: center; width: 1.15rem; height: 1.15rem; border-radius: 50%; color: var(--space) }

.choice { max-width: 18rem; min-height: 2.25rem; white-space: nowrap }
.choice .swatch { width: 1.5rem; height: 1.5rem }
.choice :global(svg) { margin: 0 }
.choice small { min-width: 0; overflow: hidden; text-overflow: ellipsis; color: var(--dim) }

/* The tick is on the swatch, so the look's would be a second one. */
.choice::after { content: none }

/* The colors are all pale, so they need a dark edge in a light theme. */
@media (forced-colors: active) {
  .swatch { forced-color-adjust: none; box-shadow: 0 0 0 1px var(--space) }
  .choice small { color: inherit }
}
