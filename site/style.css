/* What the whole page shares. Each view has its own sheet in src/, beside its code. */
@import "stet/look";
@import "./layouts.css";

@palette { color: #ffd489; gray: cool }

:root {
  --space: #05060f;
  --starlight: #efe9dd;
  --pale-gold: #ffe3b0; /* For words that stand out. */
  --dim: #a3a3b8;
  --hairline: rgb(255 255 255 / 0.12);
  --font-heading: "Iowan Old Style", "Palatino Linotype", Palatino, Georgia, serif;
  --radius: 10px;
}

body { background: var(--space) }

/* At the bottom, a toast would cover the controls. */
.toasts { --toasts-inset: 4rem 1.75rem auto auto }

dialog, .toast, [role=menu] { background: #14162c }
