.chart { position: relative; height: 10rem; margin: 0.4rem 0.25rem 1rem 3.3rem }
.chart > * { position: absolute; inset-inline: 0; transition: bottom 0.45s, top 0.45s, left 0.45s }

.step { background: color-mix(in oklab, var(--warning-mark) 24%, var(--background)) }
.legend .step { height: 10px }
.corrected { border-top: 2.5px solid var(--foreground) }
.uncorrected { border-top: 1.5px dashed var(--warning) }

.chart > .dot {
  width: 13px;
  height: 13px;
  min-height: 0;
  padding: 0;
  border: 1px solid var(--background);
  border-radius: 50%;
  background: var(--tone);
  translate: -50% 50%;
  cursor: pointer;
}

.chart > .untested { border: 2px solid var(--tone); background: var(--background) }
.chart > .current { z-index: 1; outline: 2px solid var(--tone-ink); outline-offset: 1px }

@media (forced-colors: active) {
  .step { forced-color-adjust: none; background: var(--halftone) }
  .chart > .dot { forced-color-adjust: none; --background: Canvas }
}
