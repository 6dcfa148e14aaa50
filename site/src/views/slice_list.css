/* The list takes whatever height the column beside it leaves. */
.slices { flex: 1 1 0; min-height: 16rem; font-size: 0.85rem }
.slices :global(th), .slices :global(td) { padding-inline: 0.4rem }

/* In a narrow panel the names give way, so that no verdict is cut off. */
.slices :global(table) { min-width: 0 }
.row-link { text-align: start; white-space: normal; cursor: pointer }

/* A retest's outcome goes under the verdict, and wraps if the column is too narrow for it. */
.tags { display: inline-flex; flex-wrap: wrap; align-items: center; gap: 0.2rem 0.4rem }
.tags :global(.outcome .tag) { border-radius: 0.7rem; white-space: normal }

@media (width < 70rem) {
  .slices { flex: none; min-height: 0; max-height: 26rem }
}

@media (forced-colors: active) {
  .row-link[aria-current] { color: HighlightText }
}
