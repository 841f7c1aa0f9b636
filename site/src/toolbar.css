.toolbar { display: grid; justify-items: end; gap: 0.5rem }
.tools { display: flex; gap: 0.25rem }
.tools, .guest, dialog { pointer-events: auto }
.guest { color: var(--dim); font-size: 0.8rem; text-align: end }
