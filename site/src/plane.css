.plane {
  position: relative;
  container-type: inline-size;
  overflow: hidden;
  border-radius: 12px;
  background: var(--night);
  box-shadow: 0 0 0 1px var(--border);
}

svg {
  position: relative;
  display: block;
  width: 100%;
  outline: none;
  cursor: move;
  user-select: none;
  touch-action: none;
}

.curve, .knob, .marker, .halo { outline: none; cursor: grab; }
svg.on-line { cursor: default; }
svg.dragging, svg.dragging * { cursor: grabbing; }

svg.sketching, svg.sketching * { cursor: crosshair; }
.sketching :is(.curve, .knob) { opacity: 0.25; }
.stroke { fill: none; stroke: white; stroke-width: 3; stroke-linecap: round; stroke-linejoin: round; }

.shade { fill: var(--night); opacity: 0.58; }

.axes line { stroke: #ffffff12; }
.axes .axis { stroke: #ffffff55; }
.axes text { fill: #ffffffa0; font: 14px var(--font-math); }

.curve polygon, .real-line polyline { fill: none; stroke-linejoin: round; vector-effect: non-scaling-stroke; }
.curve, .real-line { color: white; }
.withheld { color: var(--alarm); }
.casing { stroke: #0007; stroke-width: 6; }
.line { stroke: currentColor; stroke-width: 2.5; }
.selected .line { stroke-width: 3.5; }
.arrow { fill: currentColor; }
.arc { stroke-dasharray: 7 6; }
.caption { fill: currentColor; font: italic 16px var(--font-math); text-anchor: end; }

.knob rect { fill: var(--night); stroke: white; stroke-width: 2.5; }
.knob.selected rect, .knob:hover rect { fill: white; }

.label {
  fill: currentColor;
  font: 600 16px var(--font-sans);
  stroke: #080a12d0;
  stroke-width: 4;
  stroke-linejoin: round;
  paint-order: stroke;
}

.leader { stroke: currentColor; stroke-width: 1; }

.halo { color: white; }
.halo.enclosed { color: var(--pole); }
.halo.blamed { color: var(--alarm); }
.zone { fill: var(--night); fill-opacity: 0.75; stroke: currentColor; stroke-width: 1; }
.glow { fill: currentColor; opacity: 0; transition: opacity 150ms; }
.enclosed .glow { opacity: 0.25; }
.blamed .glow { opacity: 0.55; }

.ripple { fill: none; stroke: currentColor; opacity: 0; animation: ripple 900ms ease-out; }
@keyframes ripple { from { opacity: 1; } to { scale: 6; } }
@media (prefers-reduced-motion: reduce) { .ripple { animation: none; } }

.marker { fill: none; stroke: currentColor; stroke-width: 2.5; stroke-linecap: round; }
.marker.pole { color: var(--pole); }
.marker.zero { color: var(--zero); }
.marker.cancelled { color: #b4bacb; }
.selection { fill: none; stroke: none; stroke-width: 1.5; stroke-dasharray: 3 5; }
.selected .selection { stroke: white; }
.order { stroke-width: 1.5; }

/* On a small screen the plane shrinks, so its symbols are drawn larger to make up for it.
   labels.stet allows for this scale. */
@container (width < 520px) {
  .symbol { scale: 1.6; }
  .axes text, .caption { font-size: 22px; }
}
