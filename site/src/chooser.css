.choice {
  display: grid;
  grid-template-columns: 1fr auto;
  gap: 0.1rem 0.75rem;
  height: auto;
  padding-block: 0.6rem;
  line-height: 1.25;
  text-align: start;
  white-space: normal;
}

.choice > small { grid-column: 1; color: var(--soft-ink); font-size: 0.9375rem; font-weight: 400; }
.choice :global(.effect) { grid-area: 1 / 2 / 3; font-size: 0.9375rem; }
.choice[aria-current="true"] { background: var(--signal-wash); }
.choice:disabled { border: 2px dashed var(--rule); color: var(--soft-ink); opacity: 1; }
