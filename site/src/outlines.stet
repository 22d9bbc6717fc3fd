// Flattens points onto the paper, and turns bones into SVG outlines.
import ./points { Point }

pub type Side = side | front

// A place on the paper. As in SVG, y points down.
pub data Spot { x: F64, y: F64 }
pub Spot is vector

pub fn flatten(point: Point, side: Side) -> Spot {
  Spot { x: if side == :side { point.x } else { point.z }, y: -point.y }
}

pub fn Spot.pair(self) -> Text { "{@x.to_fixed(1)} {@y.to_fixed(1)}" }

// A bone with a round end at each joint. The path always has the same commands, so that a browser
// can glide from one pose to the next.
pub fn limb(from: Spot, from_radius: F64, to: Spot, far_radius: F64) -> Text {
  along = to - from

  // Seen end on, a bone's thick end hides its thin one.
  to_radius = max(far_radius, from_radius - along.x.hypot(along.y) * 0.3)
  heading = along.y.atan2(along.x)
  ahead = Spot { x: heading.cos(), y: heading.sin() }
  across = Spot { x: -ahead.y, y: ahead.x }
  "M {(from + across * from_radius).pair()} L {(to + across * to_radius).pair()}"
    + half_circle(to, across * to_radius, ahead * to_radius)
    + " L {(from - across * from_radius).pair()}"
    + half_circle(from, across * -from_radius, ahead * -from_radius)
    + " Z"
}

// Two curves from `center + start`, through `center + bulge`, to `center - start`.
fn half_circle(center: Spot, start: Spot, bulge: Spot) -> Text {
  pull = 0.5523
  curve(center + start + bulge * pull, center + bulge + start * pull, center + bulge)
    + curve(center + bulge - start * pull, center - start + bulge * pull, center - start)
}

fn curve(first: Spot, second: Spot, end: Spot) -> Text {
  " C {first.pair()} {second.pair()} {end.pair()}"
}
