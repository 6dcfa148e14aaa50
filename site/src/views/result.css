.buttons { display: flex; flex: none; gap: 0.4rem }

/* On a phone the buttons go under the name, which would otherwise have no room. */
@media (width < 44rem) {
  #result > header { flex-direction: column; align-items: start; gap: 0.5rem }
}

/* There's room for two lines, so that the chart below doesn't jump. */
.verdict {
  align-content: center;
  min-height: 5.4rem;
  padding: 0.65rem 0.9rem;
  border-radius: 8px;
  background: var(--tone-soft);
  transition: background 0.3s;
}

.verdict strong { margin-inline-end: 0.6rem; color: var(--tone-ink); font-size: 1.1rem }
.verdict :global(.tag) { border: 1px solid var(--tone) }
.verdict p { max-width: none }

.rates { display: grid; grid-template-columns: repeat(3, 1fr); gap: 0.5rem; margin: 0 }
.rates dt { color: var(--muted-foreground); font-size: 0.8rem }
.rates dd { margin: 0 }
.figure { font-size: 1.7rem; font-weight: 600; line-height: 1.2; letter-spacing: -0.02em }

.no-chart { display: grid; place-items: center; height: 10.75rem; max-width: none }
.plot { position: relative; display: flex; justify-content: space-between; height: 7.75rem; margin: 0 0.75rem 1.8rem }
.side { padding: 0 0.5rem }
.tick { position: absolute; inset-block: 0; border-left: 1px solid var(--border) }
.tick.zero { z-index: 1; border-left: 1px dashed var(--foreground) }
.tick span { position: absolute; top: 100%; translate: -50% 0.1rem; white-space: nowrap }

.plot > div { position: absolute; top: 88%; translate: 0 -50%; transition: left 0.45s, width 0.45s }
.plot > .bell { top: 19%; height: 56%; translate: none }
.bell svg { display: block; width: 100%; height: 100% }

.bell polyline {
  fill: var(--tone);
  fill-opacity: 0.16;
  stroke: var(--tone);
  stroke-width: 1.5;
  vector-effect: non-scaling-stroke;
}

.alone { height: 8px; background: var(--tone) }

.at-bar {
  height: 16px;
  border-inline: 2px solid var(--tone);
  background: linear-gradient(var(--tone) 0 0) center / 100% 2px no-repeat;
}

.plot > .best {
  width: 16px;
  height: 16px;
  border: 3px solid var(--tone-ink);
  border-radius: 50%;
  background: var(--background);
  translate: -50% -50%;
}

@media (forced-colors: active) {
  .alone, .at-bar { forced-color-adjust: none }
}
