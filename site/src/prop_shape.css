.prop {
  fill: var(--cloth);
  stroke: color-mix(in srgb, var(--cloth) 65%, black);
  stroke-width: 4;
}

.seam { fill: none; stroke: rgb(255 255 255 / 0.35); stroke-linecap: round }
.stitched { stroke-dasharray: 14 14 }
