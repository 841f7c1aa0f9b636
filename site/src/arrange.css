.controls { grid-area: controls; position: relative; display: flex; gap: min(0.4rem, 0.7vw); min-width: 0; outline: 0 }

button, input { height: var(--row); min-height: 0; min-width: 0; padding: 0 }
button { flex: 1 1 auto }
form { flex: 0 0 2.6rem; display: block }
input { width: 100%; text-align: center; font-variant-numeric: tabular-nums }

.order { grid-area: order; padding-inline: 0.75rem; line-height: 1; white-space: normal }
.erase { flex: none; width: 2rem }
.erase :global(svg) { margin: 0 }

/* On a phone it lies over the cards. */
.controls :global(.complaint) { pointer-events: none }
