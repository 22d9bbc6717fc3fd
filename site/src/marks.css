.plumb, .tingle { fill: none; stroke: var(--warning-mark); stroke-linecap: round }
.plumb { stroke-width: 5; stroke-dasharray: 18 16 }
.tingle { stroke-width: 9; stroke-dasharray: 0 24 }
.hollow { fill: var(--warning-mark); fill-opacity: 0.75 }
.sore { fill: var(--destructive-fill); fill-opacity: 0.35; stroke: var(--destructive-fill); stroke-width: 6 }
