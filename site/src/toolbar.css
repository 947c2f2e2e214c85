.toolbar { display: flex; flex-wrap: wrap; gap: 6px; }
.toolbar > button { padding-inline: 8px; }
.history { display: flex; margin-inline-start: auto; }
.pole { display: flex; color: var(--pole); }
.zero { display: flex; color: var(--zero); }
[aria-pressed="true"] { box-shadow: inset 0 0 0 1px var(--pole); color: var(--pole); }
