// A page that offered nothing would be perfectly safe. These say, in terms of the shelf and of what
// the sitter has said, that people do get their seats, whatever their measurements are.
import ./advice { for_long_days, suggest }
import ./fitting { Fitting }
import ./postures { Injury }
import ./props { Shelf }
import ./ranking { is_open }
import ./safety { spares_joints }
import ./setups { Setup }

const bare_chair = Setup { posture: :chair, seat: [:chair] }
const bare_bench = Setup { posture: :bench, seat: [:low_bench] }

// Anyone whose joints allow a chair has something to try, at least until they've tried the chair.
// With a hurt knee or hip, it has to be high enough that the thighs don't rise by over a quarter.
// A knee that hurts past a right angle has only 5 degrees to spare, which is a fourteenth.
pub proof fn a_chair_is_enough(fitting: Fitting) {
  spec profile = fitting.profile
  spec rise = profile.body.shin - profile.body.hip_radius() - fitting.shelf.stock(:chair).settled()

  require fitting.shelf.stock(:chair).count > 0
  require spares_joints(:chair, profile.injuries, profile.all_reports())
  require (not profile.is_sparing(:knee) and not profile.is_sparing(:hip))
    or rise <= profile.body.thigh / 4
  require not profile.injuries.has(Injury { joint: :knee, onset: :moderate })
    or 14 * rise < profile.body.thigh
  require profile.all_reports().all(trial => trial.setup.posture != :chair)

  claim if suggest(fitting) returns next { next is not none }

  prove is_open(bare_chair, fitting)
}

// With the usual shelf, whoever has no injury and no pain can change family on a long day.
pub proof fn the_usual_shelf_has_a_second_seat(fitting: Fitting, seat: Setup) {
  require identical(fitting.shelf, Shelf()) and fitting.profile.injuries.is_empty()
  require fitting.profile.all_reports().all(trial => trial.answers.pain == :painless)
  claim if for_long_days(fitting, seat) returns second {
    second is some(other) and other.posture.family != seat.posture.family
  }

  prove is_open(bare_chair, fitting) and is_open(bare_bench, fitting)
}
