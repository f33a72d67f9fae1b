section { position: fixed; top: 1rem; right: 1rem; width: 11.5rem; padding: 0.6rem 0.75rem 0.4rem; }
p { margin: 0; font-size: 0.8rem; text-align: center; white-space: nowrap; }
.swell { font-weight: 600; }
div { display: flex; justify-content: center; margin-top: 0.25rem; }
input { display: block; width: 100%; min-height: 0; height: 1.3rem; margin: 0; }

svg { display: block; width: 8rem; margin: auto; cursor: grab; touch-action: none; }
svg.disabled { opacity: 0.5; cursor: default; }
.sea { fill: #13789b; }
.beach { fill: #ecce92; }
.crests { stroke: #8fe6f5a0; stroke-width: 1.6; stroke-linecap: round; }
.arrow { fill: none; stroke: white; stroke-width: 3; stroke-linecap: round; stroke-linejoin: round; }
circle { fill: #ffc94d; stroke: white; stroke-width: 1.5; }

@media (max-width: 760px), (max-height: 500px) {
  section { top: 0.4rem; right: 0.4rem; width: 8.8rem; padding: 0.25rem 0.4rem; }
  p { font-size: 0.66rem; }
  button { width: 2rem; min-width: 0; }
}

/* A tall window turns the map, and the dial would no longer match it. */
@media (max-width: 760px), (max-height: 500px), (orientation: portrait) {
  svg { display: none; }
}
