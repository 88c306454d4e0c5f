.timeline {
  --lane: 1.8rem;
  display: grid;
  grid-template-columns: auto 1fr;
  gap: 0.6rem;
  padding: 1.1rem 1.25rem 1.4rem 0.75rem;
  font-size: 0.875rem;
}

.names { display: grid; grid-auto-rows: var(--lane); align-items: center; font-weight: 700; }
.lanes, .lane { position: relative; }
.lane { height: var(--lane); }

.bar, .rest { position: absolute; transition: left 0.3s, width 0.3s; }

.bar {
  inset-block: 0.25rem;
  align-content: center;
  overflow: hidden;
  border-radius: 4px;
  background: var(--fleet);
  color: white;
  font-size: 0.75rem;
  font-weight: 700;
  text-indent: 0.3rem;
}

.chosen { box-shadow: 0 0 0 3px var(--signal); }
.rest { top: calc(50% - 1.5px); border-top: 3px dotted var(--fleet); }

.tick, .past, .cursor { position: absolute; inset-block: 0; }
.tick { border-left: 1px solid var(--rule); }
.tick span { position: absolute; top: 100%; translate: -50%; color: var(--soft-ink); }
.past { background: #fff8; }
.cursor { top: -0.3rem; width: 2px; margin-left: -1px; background: #0b244080; }

.cursor::before {
  content: "";
  position: absolute;
  top: -0.5rem;
  left: -7px;
  border: 8px solid transparent;
  border-top: 10px solid var(--ink);
}

.tie { position: absolute; width: 2px; margin-left: -1px; background: var(--ink); }

.tie::before, .tie::after {
  content: "";
  position: absolute;
  left: -5px;
  box-sizing: border-box;
  width: 12px;
  height: 12px;
  border: 2px solid var(--ink);
  border-radius: 50%;
  background: var(--signal);
}

.tie::before { top: -6px; }
.tie::after { bottom: -6px; }

/* An unseen slider covers the lanes, so a finger can drag the cursor from anywhere on them. */
input {
  position: absolute;
  inset: 0 -8px;
  width: calc(100% + 16px);
  max-width: none;
  height: 100%;
  margin: 0;
  opacity: 0;
  cursor: ew-resize;
}

.lanes:has(:focus-visible) { outline: 3px solid #1d7ff0; outline-offset: 2px; }

@media (prefers-reduced-motion) {
  .bar, .rest { transition: none; }
}
