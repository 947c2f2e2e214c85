line { stroke: var(--pole); stroke-width: 1.5; stroke-dasharray: 4 4; }
circle { fill: var(--pole); stroke: white; stroke-width: 2; }

text {
  fill: white;
  font: 600 15px var(--font-sans);
  text-anchor: middle;
  stroke: #080a12d0;
  stroke-width: 4;
  stroke-linejoin: round;
  paint-order: stroke;
}

@container (width < 520px) {
  text { font-size: 24px; }
}
