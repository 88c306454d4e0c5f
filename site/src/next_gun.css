.next-gun {
  container-type: inline-size;
  display: flex;
  flex-wrap: wrap;
  align-items: center;
  gap: 0.5rem;
  min-height: 4.6rem;
  padding: 0.5rem 0.75rem;
  background: var(--sand);
}

p { flex: 1; margin: 0; line-height: 1.2; }
b { display: block; font-size: 1.25rem; }
.overdue { background: #ffe2d1; }
.overdue p span { color: var(--caution); font-weight: 700; }

/* This is the answering pennant, which a committee boat flies to postpone. */
.pennant {
  width: 2rem;
  height: 1.1rem;
  background: repeating-linear-gradient(90deg, #cf2233 0 20%, #d9dee3 20% 40%);
  clip-path: polygon(0 0, 100% 32%, 100% 68%, 0 100%);
}

@container (width < 38rem) {
  .overdue p { flex-basis: 100%; }
  .overdue button { flex: auto; }
}

@container (width < 28rem) {
  button {
    flex-direction: column;
    gap: 0.1rem;
    min-width: 5rem;
    padding-inline: 0.6rem;
    font-size: 0.9375rem;
  }
}

/* On a phone on its side, even an overdue gun keeps to one row. */
@media (min-width: 35rem) and (height < 36rem) {
  .next-gun { min-height: 0; padding-block: 0.25rem 0.4rem; }
  .overdue p { flex-basis: 0; }

  @container (width < 42rem) {
    .overdue button {
      flex: none;
      flex-direction: column;
      gap: 0.1rem;
      padding-inline: 0.5rem;
      font-size: 0.9375rem;
    }
  }
}
