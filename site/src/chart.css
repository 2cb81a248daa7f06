.chart { margin: 0; padding: 2rem 1.75rem 1.25rem; print-color-adjust: exact; break-inside: avoid }
.plot { position: relative; margin-bottom: 2.4rem }

h3 { position: relative; z-index: 1; margin: 0; padding: 0.35rem 0.6rem; color: var(--mark); font-size: 0.8125rem; pointer-events: none }

.tick { position: absolute; inset-block: 0; border-left: 1px solid var(--border) }
.tick span { position: absolute; top: 100%; translate: -50% 0.7rem }
.tick span, .graph span, figcaption { color: var(--muted-foreground); font-size: 0.75rem }

.lane { position: relative; display: flex; height: 8rem }
.lane.passed { --mark: var(--pass); border-bottom: 1px solid var(--input) }
.lane.failed { --mark: var(--fail); align-items: end }

.dot {
  width: 0.8rem;
  height: 0.8rem;
  border: 1.5px solid var(--mark);
  border-radius: 50%;
  background: color-mix(in srgb, var(--mark) 30%, var(--background));
}

.dot.wrong {
  border-radius: 2px;
  background: var(--mark);
  box-shadow: 0 0 0 3px color-mix(in srgb, var(--mark) 22%, transparent);
  rotate: 45deg;
}

.lane .dot { position: absolute; z-index: 2; translate: -50% -50% }
.lane .dot.wrong { z-index: 3 }
.lane .dot:hover { z-index: 4; scale: 1.3 }

/* This covers the readings that the cutoff passes, and its right edge is the line. */
.cutoff {
  position: absolute;
  inset: 0 auto 0 0;
  background: color-mix(in srgb, var(--ring) 7%, transparent);
  pointer-events: none;
}

.cutoff::after { content: ""; position: absolute; inset: -0.3rem -1px 0 auto; width: 2px; background: var(--primary-text) }

.cutoff span {
  position: absolute;
  right: 0;
  bottom: calc(100% + 0.25rem);
  translate: 50% 0;
  padding: 0.1rem 0.5rem;
  border-radius: 1rem;
  background: var(--primary-text);
  color: var(--background);
  font-size: 0.8125rem;
  font-weight: 600;
  white-space: nowrap;
}

/* Only the slider's handle shows. It overhangs by half of that, so the handle sits on the line. */
input {
  --handle: 1.25rem;
  position: absolute;
  top: 100%;
  left: calc(var(--handle) / -2);
  width: calc(100% + var(--handle));
  max-width: none;
  height: var(--handle);
  min-height: 0;
  margin: 0;
  appearance: none;
  background: none;
  translate: 0 -50%;
  cursor: ew-resize;
}

input::-webkit-slider-runnable-track { height: var(--handle); background: none; box-shadow: none }
input::-moz-range-track { background: none }
input::-moz-range-thumb { background: var(--primary-text) }

input::-webkit-slider-thumb {
  width: var(--handle);
  height: var(--handle);
  margin: 0;
  border: 4px solid var(--primary-text);
  border-radius: 50%;
  appearance: none;
  background: var(--background);
}

.curve, figcaption { --mark: var(--muted-foreground) }
.curve { border-block: 1px solid var(--border) }
.graph { position: relative; height: 5rem }
.graph span { position: absolute; right: calc(100% + 0.4rem); translate: 0 -50% }
.graph .zero { top: 100% }
.graph svg { display: block; width: 100%; height: 100%; overflow: visible }
polyline { fill: none; stroke: var(--foreground); stroke-width: 1.5; vector-effect: non-scaling-stroke }

figcaption { display: flex; flex-wrap: wrap; gap: 0.4rem 1.25rem }
figcaption > :first-child { margin-right: auto }
.key { display: inline-flex; align-items: center; gap: 0.5rem }

@media (width < 40rem) {
  .chart { padding-inline: 1.25rem 1.5rem }
  .dot { width: 0.55rem; height: 0.55rem }
}
