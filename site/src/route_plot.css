.routes { display: flex; flex-direction: column; }
svg { flex: auto; width: 100%; height: 165px; }
text { font-size: 14px; text-anchor: middle; dominant-baseline: middle; }
.note { fill: var(--muted-foreground); }
.axis { stroke: #ffffff24; }

.trail { fill: none; stroke: white; stroke-width: 2; stroke-linejoin: round; }
.faint { opacity: 0.2; }
.so-far { fill: var(--pole); stroke: white; }
.goal { fill: none; stroke: white; }

.leg { fill: var(--pole); font-weight: 600; }
.leg line { stroke: var(--pole); stroke-width: 2; }

p { margin: 2px 0 0; color: var(--muted-foreground); font-size: 0.75rem; line-height: 1.4; }
b { color: var(--pole); font-weight: normal; }
