.panel { min-height: 14.5rem }
.chart { position: relative; flex: 1; min-height: 6rem; margin: 0.2rem 0 0.2rem 2rem }
.chart > * { position: absolute; transition: bottom 0.45s, height 0.45s }
.zero { border-top: 1px dashed var(--foreground) }

.band {
  background:
    linear-gradient(var(--tone) 0 0) center / 100% 2px no-repeat,
    color-mix(in oklab, var(--tone) 24%, transparent);
}

.day { width: 6px; height: 6px; border-radius: 50%; background: var(--muted-foreground); translate: -50% 50% }

.shared { color: var(--warning) }

details { margin: 0; padding: 0; border: 0 }
ul { columns: 6rem; margin: 0.4rem 0 0; padding: 0; list-style: none }
li { margin: 0 }

@media (forced-colors: active) {
  .band, .day { forced-color-adjust: none }
  .band { outline: 1px solid CanvasText }
  .day { background: CanvasText; outline: 1px solid Canvas }
}
