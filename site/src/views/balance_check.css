.panel { justify-content: space-between }
.shares, .scale { display: flex; justify-content: space-between; max-width: none }
.shares { font-size: 1.05rem }

.gauge { position: relative; height: 1.1rem; margin-block: 0.4rem; border-radius: 1rem; background: var(--destructive-soft) }
.gauge i { position: absolute; inset-block: 0; transition: left 0.45s, right 0.45s }
.fair { background: color-mix(in oklab, var(--success-mark) 30%, var(--background)) }
.gauge .needle { inset-block: -5px; width: 5px; border-radius: 3px; background: var(--tone-ink); translate: -50% }

@media (forced-colors: active) {
  .gauge { forced-color-adjust: none; background: Canvas; outline: 1px solid CanvasText }
  .fair { background: var(--halftone) }
  .needle { outline: 1px solid Canvas }
}
