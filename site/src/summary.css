.summary {
  container-type: inline-size;
  display: flex;
  flex-wrap: wrap;
  align-items: center;
  gap: 0.5rem;
  padding: 0.5rem 0.75rem;
}

p { flex: 1; margin: 0; line-height: 1.25; }
b { display: block; font-size: 1.25rem; }
.clear { color: #0b6b42; }

/* A large screen shows the course all the time. */
@media (min-width: 60rem) and (min-height: 36rem) {
  .show-course { display: none; }
}

@container (width < 28rem) {
  button { flex-direction: column; gap: 0.1rem; padding-inline: 0.6rem; font-size: 0.9375rem; }
}

@container (width < 18rem) {
  p { flex-basis: 100%; }
  button { flex: 1; }
}
