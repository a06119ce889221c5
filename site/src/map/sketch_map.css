.map { display: block; width: 100%; height: auto }
.land { fill: var(--sand); stroke: var(--sand-edge); stroke-width: 2; stroke-linejoin: round }

.route {
  fill: none;
  stroke: var(--primary-text);
  stroke-width: 2;
  stroke-linejoin: round;
  opacity: 0.65;
}

.marker { fill: var(--indigo); stroke: var(--background); stroke-width: 2 }
.marker.home { fill: var(--primary-text) }

text { text-anchor: middle; dominant-baseline: central; user-select: none }
.district { fill: light-dark(#80694a, #a8967a) }

.village {
  font-weight: 700;
  fill: var(--foreground);
  stroke: var(--sand);
  stroke-width: 4;
  stroke-linejoin: round;
  paint-order: stroke;
}
