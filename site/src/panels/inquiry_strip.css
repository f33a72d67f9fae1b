.strip {
  display: flex;
  align-items: center;
  gap: 0.4rem;
  padding: 0.2rem 0.2rem 0.2rem 0.8rem;
  border-radius: 1.2rem;
  color: #12313f;
  background: #ffd83d;
  box-shadow: 0 2px 12px #06283a40;
  pointer-events: auto;
}

p { margin: 0 0.3rem 0 0; font-size: 0.9rem; font-weight: 600; line-height: 1.1; }
button { position: relative; flex: none; height: 1.75rem; min-height: 0; padding: 0 0.8rem; border-radius: 1rem; font-size: 0.85rem; }

/* The strip has to be low, so a finger can also land just above a button. */
button::before { content: ""; position: absolute; inset: -0.9rem -0.2rem -0.2rem; }

@media (max-width: 760px), (max-height: 500px) {
  p { font-size: 0.75rem; }
  button { font-size: 0.75rem; }
}

/* There's only a hint's room between the tools and a card that has a toll. */
@media (max-height: 500px) {
  .strip { padding: 1px 1px 1px 0.7rem; }
  button { height: 1.3rem; }
}
