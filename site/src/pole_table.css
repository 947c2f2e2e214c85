.poles :global(tbody tr:last-child > *) { border-bottom: 0; }
.poles :global(:is(th, td)) { height: 2rem; padding-block: 0; background: var(--panel); }
.enclosed { color: var(--pole); }
.too-close { color: var(--alarm); }
