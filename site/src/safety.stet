// The gate that every suggestion goes through. The search for a comfortable seat may propose
// anything, and only what passes here reaches the sitter.
import ./figure { Body }
import ./postures { Injury, Joint, Posture, bend }
import ./props { Prop, Shelf }
import ./setups { Setup }
import ./trials { Heights, Trial, heights, seat_height, support_height }

// Nobody could tell apart two heights that are closer than this.
const noticeable = 10

// The brief's rules, in the words that the claims use.

pub spec fn is_on_shelf(setup: Setup, shelf: Shelf) -> Bool {
  every prop: Prop { setup.needs(prop) <= shelf.stock(prop).count }
}

pub spec fn never_hurt(setup: Setup, trials: [Trial]) -> Bool {
  every trial in trials { trial.answers.pain == :painless or trial.setup != setup }
}

pub spec fn spares_joints(posture: Posture, injuries: [Injury], trials: [Trial]) -> Bool {
  (every injury in injuries { bend(posture, injury.joint) < injury.limit() })
    and every trial in trials {
      if trial.answers.pain == :sharp {
        posture != trial.setup.posture and every joint in trial.answers.places {
          bend(posture, joint) < bend(trial.setup.posture, joint)
        }
      }
    }
}

// A low chair or a high footrest bends the knee and the hip further than the posture itself does.
pub spec fn spares_joints_on_chair(
  setup: Setup,
  body: Body,
  shelf: Shelf,
  injuries: [Injury],
  trials: [Trial],
) -> Bool {
  knees = body.shin + support_height(setup, shelf)
  hips = seat_height(setup, shelf) + body.hip_radius()
  setup.posture != :chair or every joint in [Joint.knee, :hip] {
    angle = bend(:chair, joint) + max(0, knees - hips) * 70 / body.thigh
    (every injury in injuries { injury.joint != joint or angle < injury.limit() })
      and every trial in trials {
        if trial.answers.pain == :sharp and trial.answers.places.has(joint) {
          angle < bend(trial.setup.posture, joint)
        }
      }
  }
}

// Other props can add up to the very seat that hurt. That counts as the same setup. A prop that's
// been resized since may have been replaced or just mismeasured, so both of its sizes count.
pub spec fn is_unlike_what_hurt(setup: Setup, shelf: Shelf, trials: [Trial]) -> Bool {
  every trial in trials {
    if trial.answers.pain != :painless and trial.setup.posture == setup.posture {
      is_1_cm_from(setup, shelf, trial.heights.seat, trial.heights.support)
        and is_1_cm_from(
          setup,
          shelf,
          seat_height(trial.setup, shelf),
          support_height(trial.setup, shelf),
        )
    }
  }
}

spec fn is_1_cm_from(setup: Setup, shelf: Shelf, seat: Int, support: Int) -> Bool {
  (seat_height(setup, shelf) - seat).abs() >= 10
    or (support_height(setup, shelf) - support).abs() >= 10
}

pub spec fn is_safe(
  setup: Setup,
  body: Body,
  shelf: Shelf,
  injuries: [Injury],
  trials: [Trial],
) -> Bool {
  is_on_shelf(setup, shelf)
    and never_hurt(setup, trials)
    and is_unlike_what_hurt(setup, shelf, trials)
    and spares_joints(setup.posture, injuries, trials)
    and spares_joints_on_chair(setup, body, shelf, injuries, trials)
}

pub fn may_offer(
  setup: Setup,
  body: Body,
  shelf: Shelf,
  injuries: [Injury],
  trials: [Trial],
) -> Bool {
  claim result == is_safe(setup, body, shelf, injuries, trials)

  if not shelf.can_supply(setup.props()) { return false }
  if objection(setup.posture, injuries, trials) is not none { return false }
  built = heights(setup, shelf)
  if setup.posture == :chair {
    for joint in [Joint.knee, :hip] {
      angle = bend(:chair, joint) + body.extra_bend_on_chair(built)
      if objection_to_bend(joint, angle, injuries, trials) is not none { return false }
    }
  }

  not trials.any(
    trial => trial.answers.pain != :painless
      and trial.setup.posture == setup.posture
      and (feel_alike(trial.heights, built) or feel_alike(heights(trial.setup, shelf), built))
  )
}

// Whether sitting on this setup would be that trial over again.
pub fn repeats(trial: Trial, setup: Setup, built: Heights) -> Bool {
  trial.setup == setup
    or (trial.setup.posture == setup.posture and feel_alike(trial.heights, built))
}

pub fn feel_alike(a: Heights, b: Heights) -> Bool {
  (a.seat - b.seat).abs() < noticeable and (a.support - b.support).abs() < noticeable
}

// Why a whole posture is ruled out.
pub type Objection = injured(Joint) | sharp_pain(Joint) | sharp_pain_elsewhere

pub fn objection(posture: Posture, injuries: [Injury], trials: [Trial]) -> Objection? {
  claim (result is none) == spares_joints(posture, injuries, trials)

  for joint in Joint.all {
    if objection_at(joint, posture, injuries, trials) is some(found) { return found }
  }

  hurt_here = trials.any(trial => trial.answers.pain == :sharp and trial.setup.posture == posture)
  if hurt_here { :sharp_pain_elsewhere } else { none }
}

pub fn objection_at(
  joint: Joint,
  posture: Posture,
  injuries: [Injury],
  trials: [Trial],
) -> Objection? {
  objection_to_bend(joint, bend(posture, joint), injuries, trials)
}

fn objection_to_bend(joint: Joint, angle: Int, injuries: [Injury], trials: [Trial]) -> Objection? {
  if injuries.any(injury => injury.joint == joint and angle >= injury.limit()) {
    return :injured(joint)
  }

  if trials.any(trial => was_sharp_in(joint, trial) and angle >= bend(trial.setup.posture, joint)) {
    return :sharp_pain(joint)
  }

  none
}

fn was_sharp_in(joint: Joint, trial: Trial) -> Bool {
  trial.answers.pain == :sharp and trial.answers.places.has(joint)
}

// Whatever else is said later, and whatever happens to the shelf, a setup that hurt stays out.
pub proof fn pain_is_final(
  hurt: Trial,
  earlier: [Trial],
  later: [Trial],
  body: Body,
  shelf: Shelf,
  injuries: [Injury],
) {
  require hurt.answers.pain != :painless
  claim not is_safe(hurt.setup, body, shelf, injuries, earlier + [hurt] + later)
}

// Nobody is offered what they'd take for the seat that hurt, if the two were built side by side.
pub proof fn no_twin_of_what_hurt(
  hurt: Trial,
  twin: Setup,
  body: Body,
  shelf: Shelf,
  injuries: [Injury],
  trials: [Trial],
) {
  require trials.has(hurt) and hurt.answers.pain != :painless and twin.posture == hurt.setup.posture
  claim if heights(twin, shelf) returns a and heights(hurt.setup, shelf) returns b {
    (a.seat - b.seat).abs() >= 10
      or (a.support - b.support).abs() >= 10
      or not is_safe(twin, body, shelf, injuries, trials)
  }
}

// Sharp pain goes on ruling out the posture that it came in, and protecting each joint that it was
// felt in, whatever is reported afterward.
pub proof fn sharp_pain_is_final(
  hurt: Trial,
  earlier: [Trial],
  later: [Trial],
  posture: Posture,
  injuries: [Injury],
) {
  require hurt.answers.pain == :sharp
  require posture == hurt.setup.posture
    or any joint in hurt.answers.places { bend(posture, joint) >= bend(hurt.setup.posture, joint) }
  claim not spares_joints(posture, injuries, earlier + [hurt] + later)
}

// Someone with a hurt knee or ankle is never asked to kneel or to sit Burmese, however mild it is.
pub proof fn hurt_legs_are_not_folded(injuries: [Injury], posture: Posture, trials: [Trial]) {
  require any injury in injuries { injury.joint is :knee | :ankle }
  claim if spares_joints(posture, injuries, trials) { posture is :cross_legged | :chair }
}

// Every floor posture folds the knee right up, so a hurt knee is only ever put on a chair.
pub proof fn a_hurt_knee_stays_off_the_floor(
  injuries: [Injury],
  posture: Posture,
  trials: [Trial],
) {
  require (any injury in injuries { injury.joint == :knee }) or any trial in trials {
    trial.answers.pain == :sharp and trial.answers.places.has(:knee)
  }

  claim if spares_joints(posture, injuries, trials) { posture == :chair }
}
