.end-question { padding: 1rem; }

/* The answers keep to one row, so that the question fits above a phone's dock. */
.end-question :global(footer) { flex-wrap: nowrap; }

.end-question :global(footer button) {
  flex: auto;
  height: auto;
  padding-inline: 0.5rem;
  line-height: 1.15;
  white-space: normal;
}
