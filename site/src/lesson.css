.picker { display: flex; min-width: 0; gap: 6px; }
select { flex: 1; min-width: 0; }

/* Each prompt gets two lines, so that the plane stays put from one experiment to the next. */
.lesson { max-width: none; min-height: 2lh; margin: 0; }
.lesson b { color: var(--pole); }

@media (width < 700px) {
  .picker { flex-basis: 100%; order: 1; }
}
