.water { display: flex; flex-direction: column; height: 100%; container-type: inline-size; }

.scene {
  flex: 1;
  display: grid;
  grid-template-columns: 1fr 15.5rem;
  gap: 0.5rem;
  padding: 0.5rem;
  background: radial-gradient(circle at 30% 45%, #eaf6fb, #c5e1ee);
}

.map { min-height: 13.5rem; contain: size; }
.legend { align-self: center; }

h2 { margin: 0 0 0.6rem; color: var(--ink); font-size: 2.25rem; line-height: 1.05; }

h2 small {
  display: block;
  color: var(--soft-ink);
  font-size: 1rem;
  font-weight: 400;
  letter-spacing: 0;
}

ul { display: grid; gap: 0.3rem; margin: 0; padding: 0; }

li {
  display: grid;
  grid-template-columns: auto 4.9rem 1fr;
  align-items: center;
  gap: 0.4rem;
  margin: 0;
  font-size: 0.9375rem;
  white-space: nowrap;
}

.crowding {
  min-height: 2.5em;
  margin: 0.6rem 0 0;
  color: var(--caution);
  font: var(--warning-font);
}

.transport { display: flex; gap: 0.5rem; padding: 0.5rem 0.75rem 0.75rem; }
.transport button { flex: 1; }

@container (width < 34rem) {
  .scene { grid-template-columns: 1fr 9.5rem; }
  h2 { font-size: 1.5rem; }
  h2 small { display: inline; font-size: 0.875rem; }
  li { grid-template-columns: auto 1fr; row-gap: 0; font-size: 0.875rem; line-height: 1.2; }
  .doing { grid-column: 1 / -1; }
}

@container (width < 26rem) {
  .scene { grid-template: minmax(13.5rem, 1fr) auto / minmax(0, 1fr); }
  ul { grid-template-columns: repeat(auto-fill, minmax(6.5rem, 1fr)); }
  .doing { font-size: 0.8125rem; }
  .transport { padding: 0.25rem 0 0; }
  .transport button { flex: auto; padding-inline: 0.5rem; }
}
