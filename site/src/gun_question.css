.gun-time {
  display: grid;
  grid-template-columns: 1fr auto 1fr;
  gap: 0.5rem;
  margin-block: 1rem;
}

.gun-time button { flex-direction: column; gap: 0; height: 4.5rem; padding: 0; }
.gun-time :global(svg) { width: 1.9rem; height: 1.9rem; stroke-width: 2.5; }
output { align-self: center; color: var(--ink); font-size: 1.75rem; font-weight: 700; }
