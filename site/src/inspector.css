.inspector { display: flex; flex-wrap: wrap; align-items: center; gap: 6px 10px; min-height: 36px; }
label, .order { display: flex; align-items: center; gap: 6px; font-weight: normal; }
input:not([type="checkbox"]) { width: 5rem; }
p { margin: 0; }
.end { margin-inline-start: auto; }

.name-pole { color: var(--pole); }
.name-zero { color: var(--zero); }
.problem { flex-basis: 100%; order: 1; color: var(--alarm); }
