// A measuring line with a tick at each end, in a scene's own millimeters.
import ./outlines { Spot }

// `nudge` is where the label goes, from the middle of the line.
pub view Dimension(from: Spot, to: Spot, label: Str, nudge: Spot) {
  live tick = if (to.x - from.x).abs() < (to.y - from.y).abs() {
    "m -14 0 h 28"
  } else {
    "m 0 -14 v 28"
  }

  live place = (from + to) * 0.5 + nudge

  <g class="dimension">
    <path d="M {from.pair()} L {to.pair()} {@tick} M {from.pair()} {@tick}"/>
    <text x={@place.x} y={@place.y}>{label}</text>
  </g>
}
