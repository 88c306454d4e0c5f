.dock {
  container-type: inline-size;
  display: grid;
  gap: 0.5rem;
  padding: 0.5rem 0.5rem 0.75rem;
  border-top: 2px solid var(--ink);
  background: var(--sand);
}

.report { display: flex; gap: 0.5rem; }

.report p {
  flex: 1;
  align-content: center;
  margin: 0;
  padding: 0.2rem 0.5rem;
  border-radius: var(--radius);
  line-height: 1.25;
}

.report .refused { background: var(--ink); color: white; padding-inline: 0.75rem; }
.refused b { color: var(--signal); }

.controls {
  display: grid;
  grid-auto-flow: column;
  grid-auto-columns: minmax(0, 1fr);
  gap: 0.4rem;
  min-height: 5.5rem;
}

.move {
  flex-direction: column;
  justify-content: start;
  gap: 0.1rem;
  height: auto;
  padding: 0.3rem 0;
  font-size: 1rem;
}

.move :global(svg) { width: 1.9rem; height: 1.9rem; stroke-width: 2.5; }

.blocked {
  border-style: dashed;
  border-color: var(--soft-ink);
  background: none;
  box-shadow: none;
  color: var(--soft-ink);
}

.prompt {
  grid-column: 1 / -1;
  display: flex;
  align-items: center;
  justify-content: center;
  gap: 0.6rem;
  margin: 0;
  padding: 0.5rem;
  border: 2px dashed var(--soft-ink);
  border-radius: var(--radius);
  font-size: 1.125rem;
}

@container (width < 44rem) {
  .move { font-size: 0.9375rem; letter-spacing: -0.015em; }
  .move :global(.effect) { padding-inline: 0.3rem; }
}

@container (width < 41rem) {
  .controls {
    grid-auto-flow: row;
    grid-template-columns: repeat(3, minmax(0, 1fr));
    grid-auto-rows: 1fr;
    min-height: 9rem;
  }

  .move { gap: 0; line-height: 1.2; }
  .move :global(svg) { width: 1.15rem; height: 1.15rem; }
  .report p { font-size: 0.9375rem; line-height: 1.1; }
}

@media (min-width: 35rem) and (height < 36rem) {
  .dock { gap: 0.4rem; padding: 0.25rem 0.3rem 0.4rem; border-top: 0; }
}
