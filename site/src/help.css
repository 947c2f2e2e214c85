.help { width: min(38rem, 100vw - 2rem); }
header { display: flex; align-items: center; justify-content: space-between; }
h2 { margin: 0; }
b { color: var(--pole); }
.theorem { color: var(--pole); font: 1.7rem var(--font-math); text-align: center; }
