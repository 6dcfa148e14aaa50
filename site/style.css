@import "stet/look";

@palette { color: #5b46d9 }

:root {
  --font-heading: "Iowan Old Style", Charter, Georgia, "Liberation Serif", serif;
  --version-a: light-dark(#3d9db3, #58bcd2);
  --version-b: light-dark(#6650e0, #a294ff);
}

html, body { background: var(--sidebar); font-variant-numeric: tabular-nums }

h1, h2, h3, p { margin: 0 }

.panel {
  display: flex;
  flex-direction: column;
  gap: 0.75rem;
  min-width: 0;
  padding: 1rem 1.15rem;
  border: 1px solid var(--border);
  border-radius: 12px;
  background: var(--background);
}

.panel > header { display: flex; align-items: center; justify-content: space-between; gap: 0.75rem }
.panel h2 { font: 700 1.45rem/1.2 var(--font-heading) }
.panel h3 { font: 600 0.9rem/1.5rem var(--font-sans) }
.note { color: var(--muted-foreground); font-size: 0.8rem }

figure { margin: 0 }
.legend { display: flex; flex-wrap: wrap; justify-content: center; gap: 0.2rem 1.1rem }
.legend span { display: flex; align-items: center; gap: 0.5rem }
.legend i { width: 1.4rem; max-height: 10px }

/* A chart's horizontal grid line, with its label. */
.level { inset-inline: 0; border-top: 1px solid var(--border) }
.level span { position: absolute; right: 100%; translate: -0.5rem -50%; white-space: nowrap }

/* A verdict has the same color wherever it's drawn. */
.tone-win { --tone: var(--success-mark); --tone-ink: var(--success); --tone-soft: var(--success-soft) }
.tone-short, .tone-fading { --tone: var(--warning-mark); --tone-ink: var(--warning); --tone-soft: var(--warning-soft) }
.tone-plain { --tone: var(--input); --tone-ink: var(--foreground); --tone-soft: var(--secondary) }
.tone-withheld { --tone: var(--destructive); --tone-ink: var(--destructive); --tone-soft: var(--destructive-soft) }

.tag {
  padding: 0.15rem 0.55rem;
  border-radius: 1rem;
  background: var(--tone-soft);
  color: var(--tone-ink);
  font-size: 0.78rem;
  font-weight: 600;
  white-space: nowrap;
}

.seen { flex: none; width: 7px; height: 7px; border-radius: 50%; background: var(--tone) }

.version-a { --version: var(--version-a) }
.version-b { --version: var(--version-b) }

.swatch { white-space: nowrap }

.swatch::before {
  content: "";
  display: inline-block;
  width: 0.7em;
  height: 0.7em;
  margin-right: 0.4em;
  border-radius: 2px;
  background: var(--version);
}

/* Toasts and the focus keep clear of the summary strip. */
@media (width < 70rem) {
  html { scroll-padding-block: 0.5rem 5rem }
  .toasts { --toasts-inset: auto 0.75rem 5rem auto }
}

@media (prefers-reduced-motion: reduce) {
  * { transition: none !important }
}

/* Forced colors take away backgrounds, so each shape opts out and is painted in the system's colors. */
@media (forced-colors: active) {
  :root {
    --halftone: color-mix(in srgb, CanvasText, Canvas);
    --version-a: var(--halftone);
    --version-b: CanvasText;
  }

  [class*="tone-"] { --tone: CanvasText; --tone-ink: CanvasText }
  .swatch::before, .seen, .pair { forced-color-adjust: none }
  .seen { background: currentColor; color: inherit }

  /* The bars keep their own ground on a highlight, so that they still match their key. */
  .pair { background: Canvas; outline: 1px solid Canvas }
}
