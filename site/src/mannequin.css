.bone {
  fill: var(--wood);
  stroke: var(--wood-edge);
  stroke-width: 5;
  stroke-linejoin: round;
}

.far .bone { fill: var(--wood-shade) }
.pin { fill: var(--wood-edge) }
.eye { fill: none; stroke: var(--wood-edge); stroke-width: 5; stroke-linecap: round }

/* Only a browser that can move a path moves the pins too, or they would part from their bones. */
@supports (d: path("M 0 0")) {
  @media (prefers-reduced-motion: no-preference) {
    .bone, .eye, .pin { transition: d var(--glide), cx var(--glide), cy var(--glide) }
  }
}
