.outline {
  container-type: inline-size;
  overflow: auto;
  padding: 0;
  border: 0;
  border-radius: 0;
  background: white;
}

.branch {
  height: auto;
  min-height: 48px;
  scroll-margin-block: 3rem;
  padding-inline-start: calc(var(--depth) * 1.1rem);
  border-radius: 0;
  color: var(--ink);
  white-space: normal;
  font-size: 1.0625rem;
}

.branch :global(.tree-arrow) {
  align-self: stretch;
  display: grid;
  place-items: center;
  width: 2.25rem;
  height: auto;
  padding: 0;
  color: var(--ink);
}

.depth-0 { background: var(--sea); border-top: 1px solid var(--ink); font-size: 1.25rem; }
.depth-1 { border-top: 1px solid var(--rule); }
.carried { background: var(--signal-wash); }
.branch[aria-selected="true"] { background: var(--signal); }

.line {
  flex: 1;
  display: grid;
  grid-template-columns: 1fr auto;
  align-items: center;
  gap: 0 0.75rem;
  padding: 0.45rem 0.25rem 0.45rem 0;
  white-space: normal;
}

.name { display: flex; flex-wrap: wrap; align-items: center; gap: 0 0.6rem; }
.name small { color: var(--soft-ink); font-size: 0.9375rem; }
.times { white-space: nowrap; }
.depth-2 .times b, .depth-3 b { font-weight: 400; }
.depth-3 { color: var(--soft-ink); font-size: 1rem; }

.gone, .ended {
  display: inline-flex;
  align-items: center;
  gap: 0.3rem;
  padding: 0.1rem 0.6rem;
  border-radius: 1rem;
  background: var(--ink);
  color: white;
  font-size: 0.875rem;
  font-weight: 700;
}

.ended { background: #0b6b42; }
.abandoned { background: var(--caution); }

.meeting, .near-miss { grid-column: 1 / -1; margin: 0.1rem 0 0.2rem; font: var(--warning-font); }
.meeting { color: var(--caution); }

/* This is milder for lacking a warning's color. It's no paler, or the sun would wash it out. */
.near-miss { color: #33475c; font-size: 1rem; }

.flag {
  display: inline-block;
  flex: none;
  width: 1.6rem;
  height: 1.1rem;
  background: var(--fleet);
  clip-path: polygon(0 0, 100% 0, 72% 50%, 100% 100%, 0 100%);
}

/* Beside the dock on a small phone, the times go below the name. */
@container (width < 19.5rem) {
  .branch { padding-inline-start: calc(var(--depth) * 0.5rem); }
  .line { grid-template-columns: 1fr; }
}
