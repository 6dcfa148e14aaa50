.panel { gap: 0.2rem; padding: 0.75rem 1rem 0.5rem }

/* A drag is measured in columns' widths, so there's no gap between them. */
.months { display: grid; flex: 1; grid-template-columns: repeat(12, minmax(0, 1fr)); min-height: 9rem }

button {
  display: grid;
  grid-template: 1fr auto 9px / minmax(0, 1fr);
  justify-items: center;
  gap: 1px;
  height: auto;
  padding: 0.4rem 0 0.15rem;
  border-radius: 4px;
  cursor: pointer;
  touch-action: pan-y pinch-zoom;
  user-select: none;
}

button:hover { background: var(--secondary) }
button.lit { background: var(--selected) }
.month { font-size: 0.7rem }

.pair { display: flex; align-items: end; gap: 1px; width: 70%; height: 100% }
.pair i { flex: 1; border-radius: 2px 2px 0 0; background: var(--version); transition: height 0.35s }
.months:has(.lit) button:not(.lit) .pair { opacity: 0.3 }

@media (forced-colors: active) {
  button:not(.lit) { border-color: CanvasText; background: Canvas; color: CanvasText }
  button.lit { forced-color-adjust: none; background: Highlight; color: HighlightText }
  .months:has(.lit) button:not(.lit) .pair { opacity: 1 }
}
