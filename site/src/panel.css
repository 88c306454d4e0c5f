.panel { width: min(38rem, 100vw - 1rem); max-width: none; padding: 1rem; color: var(--ink); }

header {
  display: flex;
  align-items: center;
  justify-content: space-between;
  gap: 1rem;
  margin: 0 0 0.75rem;
}

h2 { margin: 0; font-size: 1.25rem; }
.contents { display: grid; grid-template-columns: minmax(0, 1fr); gap: 0.75rem; }
.contents > :global(p) { margin: 0; }
