.effect {
  padding: 0.1rem 0.45rem;
  border-radius: 1rem;
  color: var(--soft-ink);
  font-size: 0.8125rem;
  font-weight: 600;
  line-height: 1.2;
  white-space: nowrap;
}

.better { background: #0b6b42; color: white; }
.worse { color: var(--caution); }
