path { fill: none; stroke: var(--primary-text); stroke-width: calc(4px / var(--zoom)); stroke-linecap: round }

text {
  fill: var(--primary-text);
  stroke: var(--sheet);
  stroke-width: 12;
  stroke-linejoin: round;
  paint-order: stroke;
  font-size: calc(46px / var(--zoom));
  font-weight: 600;
  text-anchor: middle;
  dominant-baseline: central;
}

@media (max-width: 40rem) { text { font-size: calc(60px / var(--zoom)) } }
