.toolbar { display: flex; flex-wrap: wrap; gap: 6px; }
.history { display: flex; margin-inline-start: auto; }
.pole { display: flex; color: var(--pole); }
.zero { display: flex; color: var(--zero); }
