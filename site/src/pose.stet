// Places the figure's joints in space, for drawing. The floor is at height 0, or the mat if there
// is one, and the hips are at x = 0.
import ./figure { Figure }
import ./points { Point, leaning, reach }
import ./postures { Posture }
import ./trials { Heights }

pub data Leg { hip: Point, knee: Point, ankle: Point, heel: Point, toe: Point }
pub data Arm { shoulder: Point, elbow: Point, hand: Point }
pub data Spine { base: Point, waist: Point, chest: Point, neck: Point, head: Point }

// The near limbs are those at positive z. `unit` is the hips' radius, which scales all the flesh.
pub data Pose { spine: Spine, near_leg: Leg, far_leg: Leg, near_arm: Arm, far_arm: Arm, unit: F64 }

// The ankle's height above the sole, and above the floor when the foot lies on its side or its top.
fn standing_ankle(unit: F64) -> F64 { unit * 0.8 }
fn lying_ankle(unit: F64) -> F64 { unit * 0.4 }

pub fn pose(figure: Figure, posture: Posture, heights: Heights) -> Pose {
  unit = F64(figure.body.hip_radius())
  spine = spine_of(figure, posture, heights)
  near_leg = leg_of(figure, posture, heights, tuck: 0.0)
  far_leg = leg_of(figure, posture, heights, tuck: 1.0).mirrored()
  near_arm = arm_of(spine, near_leg, unit)
  Pose { spine, near_leg, far_leg, near_arm, far_arm: near_arm.mirrored(), unit }
}

pub fn Leg.points_back(self) -> Bool { @toe.x < @ankle.x }

fn Leg.mirrored(self) -> Leg {
  Leg {
    hip: @hip.mirrored(),
    knee: @knee.mirrored(),
    ankle: @ankle.mirrored(),
    heel: @heel.mirrored(),
    toe: @toe.mirrored(),
  }
}

fn Arm.mirrored(self) -> Arm {
  Arm { shoulder: @shoulder.mirrored(), elbow: @elbow.mirrored(), hand: @hand.mirrored() }
}

// In a slump the pelvis rolls back, and the chest and head fall forward to balance it.
fn spine_of(figure: Figure, posture: Posture, heights: Heights) -> Spine {
  trouble = F64(figure.trouble(:slump, posture, heights))
  slump = if trouble > 0.0 { min(0.6 + trouble / 400.0, 0.9) } else { 0.0 }
  torso = F64(figure.body.thigh + figure.body.shin) * 0.54
  base = Point { y: F64(figure.hip_height(heights.seat)) }
  waist = base + leaning(torso * 0.36, 4.0 - 32.0 * slump)
  chest = waist + leaning(torso * 0.46, -3.0 + 20.0 * slump)
  neck = chest + leaning(torso * 0.26, 2.0 + 48.0 * slump)
  Spine { base, waist, chest, neck, head: neck + leaning(torso * 0.22, 6.0 + 44.0 * slump) }
}

// The angle by which each thigh turns out from straight ahead.
table splay(posture: Posture) -> F64 {
  :burmese      => 40.0
  :cross_legged => 34.0
  :astride      => 13.0
  :bench        => 6.0
  :chair        => 5.0
}

// When the legs are crossed, one heel is tucked in behind the other.
fn leg_of(figure: Figure, posture: Posture, heights: Heights, tuck: F64) -> Leg {
  unit = F64(figure.body.hip_radius())
  hip = Point { y: F64(figure.hip_height(heights.seat)), z: unit * 0.95 }
  drop = F64(figure.drop(posture, heights))
  run = reach(F64(figure.body.thigh), drop)
  turn = splay(posture).to_radians()
  knee = hip + Point { x: run * turn.cos(), y: -drop, z: run * turn.sin() }
  calf = F64(figure.body.shin) - standing_ankle(unit)
  foot = unit * 2.0
  match posture.family {
    :seated => {
      ankle = knee - Point { y: calf }
      heel = ankle - Point { x: unit * 0.15, y: unit * 0.38 }
      Leg { hip, knee, ankle, heel, toe: ankle + Point { x: foot, y: -unit * 0.58, z: unit * 0.2 } }
    }
    :kneeling => {
      height = lying_ankle(unit) + F64(max(figure.lift(posture, heights.seat), heights.support))
      ankle = Point { x: knee.x - reach(calf, knee.y - height), y: height, z: knee.z }
      toe = Point { x: ankle.x - foot, y: unit * 0.22, z: ankle.z }
      Leg { hip, knee, ankle, heel: ankle, toe }
    }
    :crossed => {
      front_heel = if posture == :burmese { 1.0 } else { 0.9 }
      forward = knee.x * (front_heel - 0.32 * tuck)
      across = (knee.x - forward).hypot(knee.y - lying_ankle(unit))
      ankle = Point { x: forward, y: lying_ankle(unit), z: knee.z - reach(calf, across) }
      toe = Point { x: ankle.x + foot * 0.6, y: unit * 0.22, z: ankle.z - foot * 0.8 }
      Leg { hip, knee, ankle, heel: ankle, toe }
    }
  }
}

// The hand rests on the thigh, and the elbow falls back and a little outward.
fn arm_of(spine: Spine, leg: Leg, unit: F64) -> Arm {
  shoulder = spine.chest.toward(spine.neck, 0.45) + Point { z: unit * 1.85 }
  hand = leg.hip.toward(leg.knee, 0.66) + Point { y: unit * 1.05 }
  span = (hand - shoulder).length()
  bow = reach(unit * 3.5, span / 2.0)
  elbow = shoulder.toward(hand, 0.5) + Point { x: -0.7, y: -0.45, z: 0.3 } * bow * 0.6
  Arm { shoulder, elbow, hand }
}
