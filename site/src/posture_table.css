.postures { margin-top: 1rem }
.postures :global(:is(table, thead, tbody, tr, th, td)) { background: none; --row-background: transparent }
.bend { display: inline-flex; align-items: center; gap: 0.5rem; --bar: var(--wood-shade) }
.degrees { width: 2.3rem; text-align: right; font-variant-numeric: tabular-nums }
.track { width: 4.5rem; height: 0.45rem; border-radius: 1rem; background: var(--halo) }
.track span { display: block; height: 100%; border-radius: inherit; background: var(--bar) }
.too-far { color: var(--destructive); font-weight: 600; --bar: var(--destructive-fill) }
