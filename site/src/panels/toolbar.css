footer {
  position: fixed;
  inset: auto 0.5rem 0.75rem;
  display: grid;
  justify-items: center;
  gap: 0.4rem;
  pointer-events: none;
}

.hint, .notice {
  margin: 0;
  padding: 0.15rem 0.75rem;
  border-radius: 1rem;
  color: white;
  background: #12313fcc;
  font-size: 0.85rem;
  text-align: center;
}

/* It flashes, so that a notice which is repeated can be seen to be new. */
.notice { color: #12313f; background: #ffd83d; animation: arrive 0.4s; }
@keyframes arrive { from { background: white; } }

.tools { display: flex; gap: 0.2rem; padding: 0.35rem; }
.load { display: flex; padding: 0.2rem; border-radius: 50%; color: white; }
.tool-pink .load { background: #f0458e; }
.tool-violet .load { background: #8f62f5; }
.tool-orange .load { background: #f07a14; }

/* Labels go under their icons in a narrow or a low window. Buttons are larger on a touch screen. */
@media (max-width: 1160px), (pointer: coarse) and (max-width: 1270px), (max-height: 800px) {
  .tools { gap: 0; max-width: calc(100vw - 0.5rem); }
  button {
    flex: 0 1 auto;
    flex-direction: column;
    justify-content: start;
    gap: 0.2rem;
    min-width: min-content;
    height: auto;
    padding: 0.3rem 0.4rem;
    font-size: 0.85rem;
    line-height: 1.1;
    white-space: normal;
  }
  .load { margin: -0.1rem; padding: 0.1rem; }
}

/* This keeps each label on one line, in the room that a low window has to the west. */
@media (max-width: 1100px) and (max-height: 800px) {
  button { padding: 0.3rem 0.2rem; font-size: 0.75rem; }
}

@media (max-width: 940px), (pointer: coarse) and (max-width: 1020px) {
  footer { inset: auto 0.25rem 0.3rem; gap: 0.2rem; }
  .hint, .notice { font-size: 0.7rem; line-height: 1.25; }
  button { padding: 0.3rem 0.2rem; font-size: 0.62rem; }
}

@media (max-width: 380px) {
  button { padding-inline: 0.05rem; }
}

/* Last Haven and its card reach the bottom of a low window, so the tools keep to the west of them. */
@media (orientation: landscape) and (max-height: 800px) {
  footer { right: clamp(0.25rem, 100% - 28rem, 20% + 10.5rem); }
}
