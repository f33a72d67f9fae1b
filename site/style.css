@import "stet/look";
@palette { color: #0c6486; gray: warm }

:root {
  --font-heading: Georgia, "Times New Roman", serif;
  --radius: 10px;
}

html, body { height: 100%; margin: 0; overflow: hidden; background: #0b3f5e; }
.map { position: fixed; inset: 0; }
canvas { display: block; width: 100%; height: 100%; touch-action: none; cursor: crosshair; }

.panel {
  border-radius: 14px;
  color: #12313f;
  background: #fffaf0f2;
  box-shadow: 0 2px 12px #06283a40;
  pointer-events: auto;
}

.panel button[aria-pressed="true"] { color: white; background: #12516b; }
.toasts { --toasts-inset: auto 1rem 7rem auto; }
.no-gpu { position: fixed; top: 40%; left: 50%; translate: -50%; padding: 1rem 1.5rem; }

/* In a tall window the coast runs from top to bottom, so the panels would cover its ends. */
@media (orientation: portrait) {
  .map { inset: 9.5rem 0 6.2rem; }
}

@media (orientation: portrait) and (max-width: 760px) {
  .map { inset: 6.4rem 0 6.9rem; }
}
