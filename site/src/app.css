.app { max-width: 1680px; margin-inline: auto; padding: 12px 20px 20px; }

header { display: flex; flex-wrap: wrap; align-items: center; gap: 8px; margin-bottom: 10px; }
h1 { margin: 0 auto 0 0; font: 500 1.6rem var(--font-math); }

/* The plane is as wide as it can be while all of it, and its controls, fit in the window. */
main {
  display: grid;
  grid-template-columns: minmax(0, max(610px, (100dvh - 220px) * 4 / 3)) minmax(440px, 1fr);
  gap: 20px;
}

.stage { display: grid; grid-template-columns: minmax(0, 1fr); gap: 10px; }
.stage { position: sticky; top: 10px; align-self: start; }
.results { display: flex; flex-direction: column; gap: 8px; }
.results > :last-child { flex: auto; }
.pair { display: grid; grid-template-columns: repeat(auto-fit, minmax(210px, 1fr)); gap: 10px; }
.ledger { padding-block: 2px; }

@media (width < 980px) {
  .app { padding-inline: 10px; }
  main { grid-template-columns: minmax(0, 1fr); gap: 12px; }
  .stage { position: static; }
  h1 { font-size: 1.3rem; }
}
