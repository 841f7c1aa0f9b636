.help { width: 34rem; line-height: 1.55 }
.help h2 { font: italic 1.7rem var(--font-heading) }
.help p { color: var(--starlight) }
.help strong { color: var(--pale-gold) }
