.strip { display: flex; flex-direction: column; }
header { flex-wrap: wrap; column-gap: 12px; }
.chart { display: flex; flex: auto; gap: 6px; }
svg { flex: 1; min-width: 0; height: auto; min-height: 56px; contain: size; }

/* Each number is centered on its line, and the lines take up 2 of the picture's 2.2 in height. */
.scale {
  display: grid;
  grid-template-rows: 1fr 20fr 1fr;
  align-items: center;
  min-width: 2.2rem;
  color: var(--muted-foreground);
  font-size: 0.75rem;
  line-height: 0;
  text-align: end;
  white-space: nowrap;
}

.scale :first-child { align-self: end; }
.scale :last-child { align-self: start; }

line, polyline { fill: none; vector-effect: non-scaling-stroke; }
line { stroke: #ffffff30; }
.limit { stroke: #ffffff14; }
polyline { stroke: currentColor; stroke-width: 2; stroke-linejoin: round; }
polyline.im { stroke-dasharray: 5 3; }
rect { fill: currentColor; opacity: 0.25; shape-rendering: crispEdges; }

.legend { display: flex; gap: 12px; font-size: 0.8rem; }
.re { color: var(--pole); }
.im { color: #b4a5ff; }
.gap { color: var(--alarm); }
