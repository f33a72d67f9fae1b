ul { margin: 0; padding: 0; list-style: none; }

/* A card lies wholly inland of its spot, so that a toll never makes it grow onto its town.
   It never takes a click, since the sea may reach the ground under it. */
li.panel {
  position: absolute;
  top: var(--y);
  left: var(--x);
  translate: -50% 0;
  display: grid;
  grid-template-columns: 1fr 3.75rem;
  width: 10rem;
  max-width: 20vw;
  align-items: center;
  padding: 0.35rem 0.7rem;
  pointer-events: none;
  --trend: #5b7079;
}

li.aside { translate: -100% 0; }
.turned li { left: max(var(--x), 5.9rem); max-width: none; translate: -100% calc(1.5rem - 100%); }
.turned li.aside { translate: -100% -100%; }

li.gain { --trend: #0b7a41; }
li.loss { --trend: #cc2519; }
h2 { grid-column: 1 / -1; margin: 0; font-size: 0.95rem; white-space: nowrap; }
strong { color: var(--trend); font-size: 1.1rem; font-variant-numeric: tabular-nums; white-space: nowrap; }
small { grid-column: 1 / -1; font-size: 0.7rem; }
line { stroke: #12313f30; }
polyline { fill: none; stroke: var(--trend); stroke-width: 1.8; stroke-linejoin: round; }

@media (max-width: 760px), (max-height: 500px) {
  li.panel { grid-template-columns: 1fr auto; width: 9.4rem; padding: 0.15rem 0.45rem; line-height: 1.15; }
  .turned li { grid-template-columns: auto; width: 5.75rem; padding-block: 0.3rem; }
  h2 { grid-column: 1; font-size: 0.72rem; }
  strong { font-size: 0.85rem; }
  svg { display: none; }
}
