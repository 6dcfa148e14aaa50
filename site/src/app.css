main { display: grid; grid-template-columns: minmax(0, 1fr); gap: 0.85rem; max-width: 92rem; margin: 0 auto; padding: 1rem 1.5rem 3rem }

.masthead { display: flex; flex-wrap: wrap; align-items: baseline; gap: 0.1rem 1.25rem }
.masthead h1 { font-size: 1.8rem; line-height: 1.2 }
.masthead p { margin: 0; color: var(--muted-foreground) }

.results { display: grid; grid-template-columns: repeat(2, minmax(0, 1fr)); gap: 0.85rem }

@media (width < 70rem) {
  main { padding-inline: 0.75rem }
  .results { grid-template-columns: minmax(0, 1fr) }
}
