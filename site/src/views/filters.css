.filters { display: grid; grid-template-columns: 1fr 1fr 1.35fr 1fr; gap: 0.85rem }
.panel { gap: 0.2rem; padding: 0.75rem 1rem }
.behavior { justify-content: space-between; border-style: dashed; border-color: var(--input); background: none }
header { display: flex; align-items: baseline; justify-content: space-between }
.key { margin: auto 0 0; padding-top: 0.5rem }

.bar-row { display: flex; align-items: center; gap: 0.25rem }
.bar-row input { align-self: center; margin: 0 }

button {
  display: grid;
  flex: 1;
  grid-template-columns: 5.9rem 1fr 2.7rem;
  align-items: center;
  gap: 0.25rem;
  min-height: 1.65rem;
  padding: 0 0.35rem;
  border-radius: 6px;
  text-align: start;
  cursor: pointer;
}

.panel:not(.behavior) button { grid-template-columns: 4.7rem 1fr 2.7rem }
#chart-device button { min-height: 2.1rem }
button:hover { background: var(--secondary) }
button[aria-pressed="true"] { background: var(--selected) }
.name { display: flex; align-items: center; gap: 0.3rem; white-space: nowrap }
.count { text-align: end }

.pair { display: grid; gap: 1px }
.pair i { height: 7px; border-radius: 0 2px 2px 0; background: var(--version); transition: width 0.35s }
#chart-device .pair i { height: 11px }
.left-out .pair { opacity: 0.3 }

@media (width < 70rem) {
  .filters { grid-template-columns: 1fr 1fr }
  button { min-height: 2.1rem }
}

@media (width < 44rem) {
  .filters { grid-template-columns: 1fr }
}

@media (forced-colors: active) {
  button[aria-pressed="true"] { background: Highlight; color: HighlightText }
  .count { color: inherit }
  .left-out .pair { opacity: 1 }
}
