.water { display: flex; flex-direction: column; height: 100%; container-type: inline-size; }

.scene { flex: 1; display: grid; grid-template-columns: 1fr 16.5rem; gap: 0.5rem; padding: 0.5rem; background: radial-gradient(circle at 30% 45%, #eaf6fb, #c5e1ee); }
.map { min-height: 15rem; contain: size; }
.legend { align-self: center; }

h2 { margin: 0 0 0.6rem; color: var(--ink); font-size: 2.25rem; line-height: 1.05; }
h2 small { display: block; color: var(--soft-ink); font-size: 1rem; font-weight: 400; letter-spacing: 0; }
ul { display: grid; gap: 0.3rem; margin: 0; padding: 0; }
li { display: grid; grid-template-columns: auto 4.9rem 1fr; align-items: center; gap: 0.4rem; margin: 0; white-space: nowrap; }
.crowding { min-height: 2.5em; margin: 0.6rem 0 0; color: var(--caution); font: var(--warning-font); }

.transport { display: flex; gap: 0.5rem; padding: 0.5rem 0.75rem 0.75rem; }
.transport button { flex: 1; }

@container (width < 32rem) {
  .scene { grid-template-columns: 1fr; grid-template-rows: 1fr auto; }
  .legend { padding-inline: 0.5rem; }
}
