.controls { grid-area: controls; display: flex; justify-content: end; gap: 0.2rem; outline: 0 }

button { height: var(--row); min-height: 0 }
.erase { flex: none; width: 2rem; padding: 0 }
.erase :global(svg) { margin: 0 }
