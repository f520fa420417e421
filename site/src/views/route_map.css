.map { display: block; width: 100%; height: var(--map-height); }
polyline { fill: none; stroke: var(--navy); stroke-linejoin: round; }
.sleepers { stroke-width: 3; stroke-dasharray: 0.5 1.8; opacity: 0.55; }
.track { stroke-width: 0.9; }
.passed { stroke: var(--claret); stroke-width: 1.8; }
.station { fill: var(--paper); stroke: var(--navy); stroke-width: 0.9; }
.train { fill: var(--claret); stroke: var(--paper); stroke-width: 0.9; }
