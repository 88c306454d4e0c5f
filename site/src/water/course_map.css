svg { display: block; width: 100%; height: 100%; }
text { fill: var(--ink); font-size: 15px; font-weight: 600; text-anchor: middle; }

.breeze path {
  fill: none;
  stroke: #4a7d9c;
  stroke-width: 2.5;
  stroke-linecap: round;
  stroke-linejoin: round;
}

.track {
  fill: #fff5;
  stroke: #7fa9c1;
  stroke-width: 2;
  stroke-dasharray: 2 7;
  stroke-linecap: round;
}

.start-line { stroke: var(--ink); stroke-width: 2; stroke-dasharray: 6 4; }
.committee { fill: white; stroke: var(--ink); stroke-width: 2; }

.buoy { fill: #ff7a1a; stroke: var(--ink); stroke-width: 2; }
.zone { fill: transparent; transition: fill 0.2s; }
.crowded .zone { fill: var(--signal); }

.boats { fill: var(--fleet); stroke: white; stroke-width: 1.2; }
