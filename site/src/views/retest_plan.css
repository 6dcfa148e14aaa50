.plan { display: grid; grid-template-columns: minmax(0, 1fr); gap: 0.85rem }
h2 { font: 700 1.5rem/1.2 var(--font-heading) }
footer { display: flex; flex-wrap: wrap; justify-content: end; gap: 0.5rem }

.offers { max-height: 40vh; font-size: 0.9rem }
.offers :global(table) { min-width: 0 }
.offers :global(th), .offers :global(td) { padding-inline: 0.25rem }
