.strip { display: flex; flex-direction: column; }
header { flex-wrap: wrap; column-gap: 12px; }
svg { flex: auto; width: 100%; height: 56px; }
line, polyline { fill: none; vector-effect: non-scaling-stroke; }
line { stroke: #ffffff30; }
polyline { stroke: currentColor; stroke-width: 2; stroke-linejoin: round; }
polyline.im { stroke-dasharray: 5 3; }
rect { fill: currentColor; opacity: 0.25; shape-rendering: crispEdges; }

.legend { display: flex; gap: 12px; font-size: 0.8rem; }
.re { color: var(--pole); }
.im { color: #b4a5ff; }
.gap { color: var(--alarm); }
