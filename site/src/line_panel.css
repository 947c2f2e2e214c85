.line-panel { padding-block: 4px; }
.settings { display: flex; flex-wrap: wrap; align-items: center; justify-content: space-between; }
label, .setting { display: flex; align-items: center; gap: 8px; }
label { min-height: 32px; font-weight: 600; }

.settings + .settings { gap: 4px 8px; margin-block: 4px; }
.setting b { width: 0.8em; color: var(--pole); }
.setting button { padding-inline: 7px; }
.idle b, p { color: var(--muted-foreground); }
p { margin: 0 0 2px; font-size: 0.8rem; }

[aria-pressed="true"] { color: var(--pole); }
.idle [aria-pressed="true"] { color: inherit; }
