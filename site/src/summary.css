.summary { display: flex; align-items: center; gap: 0.5rem; padding: 0.5rem 0.75rem; }
p { flex: 1; margin: 0; line-height: 1.25; }
b { display: block; font-size: 1.25rem; }
.clear { color: #0b6b42; }
