/* Its top stays put, so that "Close" doesn't move when the answers come. */
.inquiry {
  display: flex;
  flex-direction: column;
  gap: 0.5rem;
  width: min(44rem, 100vw - 1rem);
  max-width: none;
  max-height: calc(100dvh - 2 * var(--margin));
  margin: var(--margin) auto auto;
  padding: 0.8rem 1rem;
  --margin: max(0.5rem, 50dvh - 17rem);
}

.inquiry::backdrop { background: #06283a40; backdrop-filter: none; }
.inquiry > * { flex: none; margin: 0; }
header { display: flex; align-items: center; justify-content: space-between; }
h2, p { margin: 0; }
.note { font-size: 0.8rem; }

/* The progress has as much room as the answers, so that no row moves as it's about to be chosen. */
.answers { display: grid; align-content: center; min-height: 4lh; font: italic 1.05rem / 1.35 var(--font-heading); }
progress { width: 100%; }

.inquiry > .entries { flex: 0 1 auto; min-height: 5rem; max-height: 80dvh; }
.entries :global(table) { width: 100%; min-width: 0; table-layout: fixed; }
.entries :global(:is(th, td)) { height: 2.75rem; padding: 0.1rem 0.4rem; line-height: 1.15; white-space: normal; }
.entries :global(thead th) { height: 1.8rem; }
.entries :global(thead th:first-child) { width: 28%; }
button.row-link { height: auto; min-height: 0; text-align: start; white-space: normal; }
button.row-link:enabled { color: var(--primary-text); text-decoration: underline; }
.gain { color: #0b7a41; }
.loss { color: #cc2519; }
small { display: block; font-size: 0.7rem; }

@media (max-width: 600px) {
  .inquiry { padding-inline: 0.6rem; }
  .answers { font-size: 0.9rem; }
  .entries :global(:is(th, td)) { padding-inline: 0.15rem; font-size: 0.8rem; }
  .entries :global(thead th) { font-size: 0.68rem; }
  .entries :global(thead th:first-child) { width: 26%; }
}

@media (max-height: 500px) {
  .inquiry { gap: 0.2rem; padding-block: 0.4rem; }
  .answers { grid-template-columns: 1fr 1fr; column-gap: 1rem; min-height: 2lh; font-size: 0.9rem; }
  label { grid-column: 1 / -1; }
  .entries :global(td) { height: 2.2rem; font-size: 0.85rem; }
  .note { font-size: 0.7rem; }
}
