.truth { display: grid; gap: 0.85rem }
h2 { font: 700 1.5rem/1.2 var(--font-heading) }
.answer { font-size: 1rem }

dl { display: grid; grid-template-columns: 1fr 1fr; gap: 0.6rem; margin: 0 }
dl div { padding: 0.75rem; border-radius: 8px; background: var(--tone-soft) }
dl div:nth-child(3) { grid-column: span 2 }
dd { margin: 0 }
.mistaken { color: var(--tone-ink); font-size: 1.25rem; font-weight: 600 }
.truth button { justify-self: end }
