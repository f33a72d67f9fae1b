.inquiry { display: flex; flex-direction: column; gap: 0.6rem; width: min(42rem, 100vw - 1rem); max-width: none; max-height: calc(100dvh - 1rem); padding: 1rem; }
.inquiry::backdrop { background: #06283a40; backdrop-filter: none; }
.inquiry > * { margin: 0; }
header { display: flex; align-items: center; justify-content: space-between; }
h2, p { margin: 0; }
.answers { font: italic 1.05rem / 1.4 var(--font-heading); }
progress { width: 100%; }
.entries { min-height: 6rem; max-height: 70dvh; }
.note { font-size: 0.8rem; }
.gain { color: #0b7a41; }
.loss { color: #cc2519; }
small { display: block; font-size: 0.7rem; }
