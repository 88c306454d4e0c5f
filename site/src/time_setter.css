.time-setter {
  display: grid;
  grid-template-columns: 1fr auto 1fr;
  gap: 0.5rem;
  margin-block: 1rem;
}

.time-setter button { flex-direction: column; gap: 0; height: 4.5rem; padding: 0; }
.time-setter :global(svg) { width: 1.9rem; height: 1.9rem; stroke-width: 2.5; }
output { align-self: center; color: var(--ink); font-size: 1.75rem; font-weight: 700; }
