.jumps { display: flex; flex-direction: column; }
.entries { flex: auto; height: 150px; overflow-y: auto; }
p { margin: 4px 0; }

ol { margin: 0; list-style: decimal; font-size: 0.85rem; }
li { margin: 0; padding: 4px; border-radius: 4px; animation: arrive 1.2s; }
li::marker { color: var(--muted-foreground); }
.effect { color: var(--pole); }

@keyframes arrive { from { background: #ffc85744; } }
