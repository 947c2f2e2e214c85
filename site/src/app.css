.app { max-width: 1680px; margin-inline: auto; padding: 12px 20px 20px; }

header { display: flex; flex-wrap: wrap; align-items: center; gap: 8px; margin-bottom: 10px; }
h1 { margin: 0 auto 0 0; font: 500 1.6rem var(--font-math); }

/* The plane is as wide as it can be while all of it, and its controls, fit in the window. */
main {
  display: grid;
  grid-template-columns: minmax(0, max(610px, (100dvh - 220px) * 4 / 3)) minmax(440px, 1fr);
  gap: 20px;
}

.stage { display: grid; grid-template-columns: minmax(0, 1fr); gap: 10px; }
.stage { position: sticky; top: 10px; align-self: start; }
.results { display: flex; flex-direction: column; gap: 8px; }
.results > :last-child { flex: auto; }
.pair { display: grid; grid-template-columns: repeat(auto-fit, minmax(210px, 1fr)); gap: 10px; }
.ledger { padding-block: 2px; }

@media (width < 980px) {
  .app { padding-inline: 10px; }
  main { grid-template-columns: minmax(0, 1fr); gap: 12px; }
  .stage { position: static; }
  h1 { font-size: 1.3rem; }

  /* A swipe on the plane doesn't scroll, so it always leaves room for a finger above or below. */
  .stage > :global(.plane) { width: min(100%, (100svh - 96px) * 4 / 3); margin-inline: auto; }
}

/* On a phone on its side, or in any window as low, the plane stays in view, and what would be under
   it scrolls by on its right. The 68px is for a row of tools above. */
@media (height < 580px) and (width >= 560px) and (aspect-ratio > 4 / 3) {
  main {
    grid-template-columns: minmax(0, calc((100svh - 68px) * 4 / 3)) minmax(280px, 1fr);
    gap: 8px 12px;
  }

  .stage { display: contents; }
  .stage > :global(:is(.lesson, .toolbar)) { grid-column: 1 / -1; }
  .stage > :global(.plane) { position: sticky; top: 10px; grid-row: span 2; align-self: start; width: 100%; }
}
