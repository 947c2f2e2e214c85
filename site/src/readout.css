.equation {
  display: flex;
  flex-wrap: wrap;
  align-items: center;
  gap: 0 14px;
  font: 1.05rem var(--font-math);
}

/* The value has a line to itself, so that nothing shifts as it changes in length. */
.formula { display: flex; flex-basis: 100%; align-items: center; gap: 8px; }
.principal { margin-inline-end: -2px; text-decoration: none; }
.sign { font-size: 2.1rem; line-height: 1; }
.limits { display: flex; flex-direction: column-reverse; gap: 14px; margin-inline-start: -6px; font-size: 0.8rem; line-height: 1; }
.above, .below { display: flex; flex-wrap: wrap; justify-content: center; padding: 1px 2px; }
.below { border-top: 1px solid; }

.value { color: var(--pole); font-size: 2.1rem; line-height: 1.35; }
.value.withheld { color: var(--alarm); font-style: italic; }

.amounts { display: grid; grid-template-columns: minmax(0, 4fr) minmax(max-content, 1fr) minmax(0, 4fr); gap: 10px; margin-bottom: 6px; }
.amounts > div { display: grid; align-content: start; }
.amounts > :nth-child(2) { text-align: center; }
.amounts > :last-child { text-align: end; }
.amounts b { font: 1.15rem var(--font-math); overflow-wrap: anywhere; }
.amounts small, .note { color: var(--muted-foreground); font-size: 0.8rem; }
.note { margin: 0 0 6px; }

.detail { min-height: 4.4rem; }
dl { display: grid; grid-template-columns: auto 1fr; gap: 1px 12px; margin: 0; }
dt { color: var(--muted-foreground); font-weight: normal; }
dd { margin: 0; font-variant-numeric: tabular-nums; text-align: end; }

.verdict { margin: 2px 0 0; color: var(--alarm); font-size: 0.8rem; text-align: end; }
.verdict.agreed { color: #7fe0a8; }

.warnings { padding: 2px 12px; border-inline-start: 3px solid var(--alarm); }
.warnings strong { color: var(--alarm); }
.warnings p { margin: 0; color: var(--muted-foreground); }
