form { display: grid; gap: 0.75rem; }
label { font-size: 1.0625rem; }
p { margin: 0; }

input[type="time"] {
  height: var(--finger);
  border: 2px solid var(--ink);
  font-size: 1.5rem;
  font-weight: 700;
}

.tick {
  display: flex;
  align-items: center;
  gap: 0.75rem;
  width: auto;
  min-height: var(--finger);
  padding: 0.25rem 0.75rem;
  border: 2px solid var(--rule);
  border-radius: var(--radius);
}

.tick input { flex: none; width: 1.75rem; height: 1.75rem; margin: 0; }
[role="alert"] { color: var(--caution); font-weight: 700; }
