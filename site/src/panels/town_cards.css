ul { margin: 0; padding: 0; list-style: none; }

/* A card never takes a click, since the sea may reach the ground under it. */
li.panel {
  position: absolute;
  top: min(var(--y), 100% - 7rem);
  left: max(var(--x), 3rem);
  translate: -50% -50%;
  display: grid;
  grid-template-columns: 4.2rem 3.75rem;
  align-items: center;
  padding: 0.35rem 0.7rem;
  pointer-events: none;
  --trend: #5b7079;
}

li.gain { --trend: #0b7a41; }
li.loss { --trend: #cc2519; }
h2 { grid-column: 1 / -1; margin: 0; font-size: 0.95rem; white-space: nowrap; }
strong { color: var(--trend); font-size: 1.1rem; font-variant-numeric: tabular-nums; white-space: nowrap; }
small { grid-column: 1 / -1; font-size: 0.7rem; white-space: nowrap; }
line { stroke: #12313f30; }
polyline { fill: none; stroke: var(--trend); stroke-width: 1.8; stroke-linejoin: round; }

@media (max-width: 760px), (max-height: 500px) {
  li.panel { grid-template-columns: auto; padding: 0.2rem 0.45rem; }
  h2 { font-size: 0.72rem; }
  strong { font-size: 0.85rem; }
  svg { display: none; }
}
