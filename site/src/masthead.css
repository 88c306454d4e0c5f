.masthead {
  container-type: inline-size;
  display: flex;
  flex-wrap: wrap;
  align-items: center;
  gap: 0.5rem 1.5rem;
  padding: 0.5rem 0.75rem;
  background: var(--ink);
  color: white;
}

h1 {
  flex: 1;
  display: flex;
  align-items: center;
  gap: 0.75rem;
  margin: 0;
  color: white;
  font-size: 1.5rem;
  line-height: 1.05;
  white-space: nowrap;
}

h1 img { width: 2.6rem; border: 2px solid white; }

small {
  display: block;
  color: inherit;
  font-size: 0.8125rem;
  font-weight: 400;
  letter-spacing: 0;
  white-space: nowrap;
}

h1 small { font-size: 1rem; }

button { border-color: #8fa6bd; background: none; box-shadow: none; color: white; }

.clock { display: flex; align-items: center; gap: 0.6rem; }
.clock p { margin: 0; line-height: 1.05; text-align: center; }
.clock b { font-size: 2rem; }
.clock button { padding: 0; }

.winds { display: grid; grid-template-columns: repeat(3, minmax(max-content, 1fr)); gap: 0.35rem; }
.winds button, .choose-rest { flex-direction: column; gap: 0; line-height: 1.2; }
.winds [aria-pressed="true"] { border-color: white; background: white; color: var(--ink); }

.tools { display: flex; gap: 0.35rem; }

@media (width < 60rem) {
  .masthead { column-gap: 0.75rem; }
}

@container (width < 62rem) {
  .winds button, .choose-rest, .tools button { padding-inline: 0.4rem; font-size: 0.9375rem; }
  .tools span { display: none; }
}

/* The flag gives way, so that a small tablet keeps to one row. */
@container (46rem <= width < 48rem) {
  h1 img { display: none; }
}

@container (width < 46rem) {
  h1 { flex-basis: calc(100% - 13.5rem); }
  .clock, .winds { order: 1; }
  .winds { flex: 1; }
}

/* The winds have no room beside the clock, so they share a row with Rest. */
@container (width < 24rem) {
  h1 { flex-basis: 100%; font-size: 1.25rem; white-space: normal; }
  h1 img { width: 1.5rem; }
  h1 small { display: inline; }
  .clock { order: 0; flex: 1; }
  .winds { flex-basis: calc(100% - 4.5rem); }
  .choose-rest { order: 1; }
}

/* Beside the dock on a small phone, Rest joins the tools, and the clock takes the title's row. */
@container (width < 17.5rem) {
  h1 { position: absolute; width: 1px; height: 1px; overflow: hidden; clip-path: inset(50%); }
  .clock, .winds { flex-basis: 100%; }
  .clock p { line-height: 0.9; }
  .clock b { font-size: 1.5rem; }
  .clock small { display: inline; margin-left: 0.25rem; }
  .choose-rest { order: 0; }
}
