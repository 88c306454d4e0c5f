/* On a phone everything scrolls but the next gun, word of a failed save, and the dock. That word
   takes its room from the outline, so that no button moves when it comes or goes. */
.app {
  display: grid;
  grid-template: auto minmax(0, 1fr) auto auto / minmax(0, 1fr);
  height: 100dvh;
  color: var(--ink);
}

main { overflow: auto; }
.gun { border-bottom: 2px solid var(--ink); }
.lookout { display: none; }

@media (min-width: 60rem) and (min-height: 36rem) {
  .app {
    grid-template:
      "top top" auto
      "summary gun" auto
      "order lookout" minmax(0, 1fr)
      "trouble lookout" auto
      "moves lookout" auto / minmax(0, 13fr) minmax(0, 11fr);
  }

  main { display: contents; }
  .top { grid-area: top; }
  .gun { grid-area: gun; display: grid; border-bottom: 0; border-left: 2px solid var(--ink); }

  .order {
    grid-area: order;
    display: grid;
    grid-template-rows: minmax(0, 1fr);
    border-top: 2px solid var(--ink);
  }

  .trouble { grid-area: trouble; }
  .moves { grid-area: moves; }

  .lookout {
    grid-area: lookout;
    display: block;
    overflow: auto;
    border: solid var(--ink);
    border-width: 2px 0 0 2px;
  }
}

/* A phone on its side has no height to spare, so the dock goes beside the outline. */
@media (min-width: 35rem) and (height < 36rem) {
  .app { grid-template: auto minmax(0, 1fr) auto / minmax(0, 1fr) clamp(21rem, 50%, 23rem); }
  .gun { grid-column: 1 / -1; }

  .moves {
    grid-area: 2 / 2 / -1;
    display: grid;
    align-content: safe end;
    overflow: auto;
    border-left: 2px solid var(--ink);
    background: var(--sand);
  }
}

/* The dock's buttons open these. In the middle of a phone, a yes would lie over the dock, where a
   double tap could hit it. */
.dock-questions { display: contents; }
.dock-questions :global(dialog) { margin-top: clamp(0.5rem, 100dvh - 36rem, 8rem); }

@media (min-width: 35rem) and (height < 36rem) {
  .dock-questions :global(dialog) {
    max-width: calc(100vw - 9rem);
    max-height: calc(100dvh - 1rem);
    margin-left: 0.5rem;
  }
}
