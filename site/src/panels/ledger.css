section.panel { position: fixed; top: 1rem; right: 13.25rem; width: 12.5rem; padding: 0.5rem 0.8rem; pointer-events: none; }
h2 { margin: 0 0 0.15rem; font-size: 0.95rem; }
dl { display: block; margin: 0; }
div { display: flex; justify-content: space-between; }
dt, dd { margin: 0; color: inherit; font-size: 0.78rem; font-weight: inherit; font-variant-numeric: tabular-nums; }
div:last-child { margin-top: 0.15rem; border-top: 1px solid #12313f40; font-weight: 700; }

@media (max-width: 940px), (max-height: 500px), (orientation: portrait) {
  section { display: none; }
}
