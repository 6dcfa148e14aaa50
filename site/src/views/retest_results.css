.trials { max-height: 32rem; font-size: 0.85rem }
.record { display: block; font-weight: normal }
p { max-width: none }

.meanings { display: grid; grid-template-columns: repeat(auto-fit, minmax(13rem, 1fr)); gap: 0.5rem 1.5rem; margin: 0 }
dt { color: var(--foreground); font-weight: 600 }
dd { margin: 0 }

/* A card's labels are in its cells' padding, so that's only trimmed where there are columns. */
@media (width >= 64rem) {
  .trials :global(th), .trials :global(td) { padding-inline: 0.4rem }
}

/* Where the columns wouldn't fit, the table is kept narrow enough to become cards. */
@media (width < 64rem) {
  .trials { max-width: 46rem }
}
