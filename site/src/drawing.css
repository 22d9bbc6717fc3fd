.elevation { display: block; width: 100%; overflow: visible }
.halo { fill: var(--halo) }
.floor { stroke: var(--input); stroke-width: 3; stroke-linecap: round }

@media (prefers-reduced-motion: no-preference) {
  .scene { transition: transform var(--glide) }
}
