/* Long numbers wrap, so none is cut off and the columns keep still during a drag. */
.poles :global(table) { width: 100%; min-width: 0; table-layout: fixed; font-size: 0.85rem; }
.poles :global(th:nth-child(2)) { width: 5rem; }

.poles :global(:is(th, td)) {
  height: 1.9rem;
  padding-block: 2px;
  background: var(--panel);
  line-height: 1.25;
  white-space: normal;
}

.poles :global(:is(th, td):not(:first-child)) { padding-inline-start: 3px; }
.poles :global(:is(th, td):not(:last-child)) { padding-inline-end: 3px; }
.poles :global(tbody tr:last-child > *) { border-bottom: 0; }

.enclosed { color: var(--pole); }
.blamed { color: var(--alarm); }
