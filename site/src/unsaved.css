.unsaved {
  display: flex;
  align-items: center;
  gap: 0.6rem;
  margin: 0;
  padding: 0.25rem 0.75rem;
  background: #a3101f;
  color: white;
  font-size: 0.9375rem;
  line-height: 1.15;
}

.unsaved :global(svg) { width: 1.5rem; height: 1.5rem; }
