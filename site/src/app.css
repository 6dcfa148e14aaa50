main {
  display: grid;
  grid-template-columns: minmax(0, 1fr);
  gap: 0.85rem;
  max-width: 92rem;
  margin: 0 auto;
  padding: 1rem 1.5rem;
}

.masthead { display: flex; flex-wrap: wrap; align-items: end; justify-content: space-between; gap: 0.5rem 2rem }
.masthead h1 { font-size: 1.8rem; line-height: 1.2 }
.masthead p { max-width: none; color: var(--muted-foreground) }

.dashboard { display: grid; grid-template-columns: minmax(0, 1fr); gap: 0.85rem; padding: 0 }

.brief {
  display: flex;
  flex-wrap: wrap;
  align-items: center;
  gap: 0.4rem;
  padding: 0.45rem 0.45rem 0.45rem 1rem;
  border-radius: 12px;
  background: var(--selected);
}

.brief p { flex: 1 1 24rem; max-width: none; font-size: 0.95rem }

.results { display: grid; grid-template-columns: repeat(2, minmax(0, 1fr)); gap: 0.85rem }
.checks { display: grid; grid-column: 1; grid-template-columns: 2fr 3fr; gap: 0.85rem }

@media (width >= 70rem) {
  .results > :global(#ledger) { grid-area: 1 / 2 / span 2 }
}

@media (width < 44rem) {
  .masthead h1 { font-size: 1.55rem }
  .masthead :global([role="tablist"]) { flex-wrap: wrap; row-gap: 0 }
  .brief { padding: 0.6rem 0.75rem }
  .brief > :global(button) { flex: 1 1 auto }
  .checks { grid-template-columns: 1fr }
}

@media (width < 70rem) {
  main { padding-inline: 0.75rem }
  .results { grid-template-columns: minmax(0, 1fr) }
}
