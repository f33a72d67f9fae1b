header { position: fixed; top: 1rem; left: 1.25rem; max-width: max(100% - 28rem, 30rem); pointer-events: none; }
h1, .verdict { margin: 0; color: white; text-shadow: 0 1px 8px #06283a; }
h1 { font-size: 2.2rem; line-height: 1.15; }
.verdict { margin-bottom: 0.6rem; font: italic 1.15rem var(--font-heading); }

.key { display: inline-flex; flex-wrap: wrap; align-items: center; gap: 0 0.9rem; padding: 0.3rem 0.8rem; }
.key, label { font-size: 0.8rem; }
span::before { content: ""; display: inline-block; width: 1.3rem; height: 0.75rem; margin-right: 0.35rem; vertical-align: middle; }
.dashes::before { height: 3px; background: repeating-linear-gradient(90deg, #10304a 0 5px, white 0 8px); }
.gained::before { background: repeating-linear-gradient(135deg, #4fb872 0 2px, #cfe0a2 0 5px); }
.lost::before { background: repeating-linear-gradient(45deg, #f5382c 0 2px, #dd8a80 0 5px); }

@media (max-width: 760px), (max-height: 500px) {
  header { top: 0.4rem; left: 0.5rem; max-width: calc(100% - 10rem); }
  h1 { font-size: 1.15rem; }
  .verdict { margin-bottom: 0.2rem; font-size: 0.8rem; }
  header span { display: none; }
}
