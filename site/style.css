@import "stet/look";

@palette { color: #0b2440 }

/* The page is always dark ink on white, since that's what can be read in the sun. */
:root {
  --font-size: 16px;
  --radius: 10px;
  --ink: #0b2440;
  --soft-ink: #3f5368;
  --rule: #c9d4de;
  --sand: #f3f0e7;
  --sea: #dcedf5;
  --signal: #ffd23f;
  --signal-wash: #fff3c4;
  --caution: #7a2f00;
  --warning-font: italic 1.0625rem/1.25 Georgia, "Liberation Serif", serif;
  --finger: 56px;
}

body { color: var(--ink); font-variant-numeric: tabular-nums; }

/* Each fleet has one color wherever it's drawn. */
.skiffs { --fleet: #6d35c9; }
.fireballs { --fleet: #cf2233; }
.lasers { --fleet: #0a63c9; }
.toppers { --fleet: #0b7a4b; }
.optimists { --fleet: #b35a00; }

/* Every button is big enough for a wet finger, and a quick second press doesn't zoom the page. */
button {
  min-height: var(--finger);
  min-width: var(--finger);
  padding-inline: 1rem;
  border: 2px solid var(--ink);
  background: white;
  box-shadow: 0 2px 0 var(--ink);
  color: var(--ink);
  font-size: 1.0625rem;
  font-weight: 700;
  touch-action: manipulation;
}

button:active { background: var(--signal-wash); box-shadow: none; translate: 0 2px; }
button:disabled { box-shadow: none; }
button:focus-visible { outline: 3px solid #1d7ff0; outline-offset: 2px; }
button.primary { background: var(--signal); }

dialog.confirm p { color: var(--ink); }
