import ./figure { Body, fit }
import ./helpers { setup, sharp_in, sit }
import ./points { Point }
import ./pose { pose }
import ./postures { Injury, Joint, Onset, Posture, bend }
import ./props { Stock }
import ./setups { catalog }
import ./trials { heights }

type Hurt = injury(Onset) | sharp_pain(Posture)
type ChairHeight = Int where 350 <= it <= 560
type CushionHeight = Int where 80 <= it <= 260

fn degrees_between(a: Point, b: Point) -> F64 {
  ((a.x * b.x + a.y * b.y + a.z * b.z) / a.length() / b.length()).acos().to_degrees()
}

// The angle is measured on the drawing, which shares no arithmetic on angles with the rule.
fn drawn_bend(joint: Joint, seat: Setup, fitting: Fitting) -> F64 {
  leg = pose(fit(fitting.profile.body, []), seat.posture, heights(seat, fitting.shelf)).near_leg
  below = if joint == :knee { leg.ankle - leg.knee } else { Point { y: -1.0 } }
  degrees_between(leg.knee - leg.hip, below)
}

fn sitter_with(body: Body, chair: ChairHeight, cushion: CushionHeight) -> Fitting {
  var fitting = Fitting()
  fitting.profile.body = body
  fitting.shelf.set(:chair, Stock { count: 1, thickness: chair, sink: 0 })
  fitting.shelf.set(:firm_cushion, Stock { count: 1, thickness: cushion, sink: 0 })
  fitting
}

test "a chair is refused if it bends a hurt knee or hip to its limit, and not well short of that" (
  body: Body,
  chair: ChairHeight,
  cushion: CushionHeight,
  is_knee: Bool,
  hurt: Hurt,
) {
  joint = if is_knee { Joint.knee } else { :hip }
  var fitting = sitter_with(body, chair, cushion)
  limit = match hurt {
    :injury(onset) => {
      fitting.profile.set_injury(joint, onset)
      Injury { joint, onset }.limit()
    }
    :sharp_pain(posture) => {
      sit(edit fitting, setup(posture, [:block]), sharp_in(joint))
      bend(posture, joint)
    }
  }

  for seat in catalog.filter(it => it.posture == :chair and fitting.shelf.can_supply(it.props())) {
    angle = max(drawn_bend(joint, seat, fitting), 90.0)
    if fitting.may_offer(seat) { expect angle < F64(limit) } else { expect angle > F64(limit - 6) }
  }
}

// The limit here comes from what the sitter said, and not from the table.
test "whatever a knee that hurts past a right angle is offered, it's drawn bent by under 95 degrees" (
  body: Body,
  chair: ChairHeight,
  cushion: CushionHeight,
) {
  var fitting = sitter_with(body, chair, cushion)
  fitting.profile.set_injury(:knee, :moderate)
  for seat in catalog.filter(it => fitting.may_offer(it)) {
    expect drawn_bend(:knee, seat, fitting) < 95.0
  }
}
