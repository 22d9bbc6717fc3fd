// Puts the setups that may be offered in order of how well they should suit the sitter. The weights
// here are matters of judgment. They decide the order, and never what's allowed.
import ./figure { Figure, fit, suits_anyone }
import ./fitting { Fitting }
import ./postures { Posture }
import ./setups { Setup, catalog }
import ./trials { Heights, Symptom, Trial, heights }

// A lower `strain` is better.
pub data Option { setup: Setup, heights: Heights, strain: Int }

// A setup is open if it's steady, safe, and neither too high nor too low for the sitter's figure.
pub spec fn is_open(setup: Setup, fitting: Fitting) -> Bool {
  built = heights(setup, fitting.shelf)
  catalog.has(setup)
    and fitting.is_safe(setup)
    and (suits_anyone(setup.posture, built)
      or fit(fitting.profile.body, fitting.tries()).can_take(setup.posture, built))
}

pub fn ranked(fitting: Fitting) -> List<Option> {
  claim every option in result {
    is_open(option.setup, fitting) and option.heights == heights(option.setup, fitting.shelf)
  }

  // Nothing that's open is left out.
  claim every setup in catalog {
    if is_open(setup, fitting) {
      any option in result { option.setup == setup }
    }
  }

  figure = fitting.profile.figure()
  var options = List<Option>()
  safe = offerable(catalog, fitting)
  for at, setup in safe {
    invariant every done in safe[..at] {
      if is_open(done, fitting) {
        any option in options { option.setup == done }
      }
    }

    built = heights(setup, fitting.shelf)
    if figure.can_take(setup.posture, built) {
      options.push(Option { setup, heights: built, strain: strain(setup, built, figure, fitting) })
    }
  }

  options.sort_by(option => option.strain)
  options
}

fn offerable(candidates: [Setup], fitting: Fitting) -> List<Setup> {
  claim every setup in result { fitting.is_safe(setup) and candidates.has(setup) }
  claim every setup in candidates {
    if fitting.is_safe(setup) { result.has(setup) }
  }

  candidates.filter(setup => fitting.may_offer(setup))
}

fn strain(setup: Setup, built: Heights, figure: Figure, fitting: Fitting) -> Int {
  fuss = 8 * setup.props().size
  history = fitting.tries().sum(trial => doubt(trial, setup.posture, built))
  proven = if fitting.trial_like(setup)?.answers.is_comfortable() == true { 100 } else { 0 }
  misfit(figure, setup.posture, built) + reluctance(setup.posture) + fuss + history - proven
}

fn misfit(figure: Figure, posture: Posture, built: Heights) -> Int {
  troubles = Symptom.all.sum(symptom => weigh(figure.trouble(symptom, posture, built)))
  too_high = max(0, -figure.trouble(:slump, posture, built) - figure.body.thigh / 8)
  troubles + too_high / 2
}

// Any trouble at all counts for more than a few extra props, and a near miss counts for a little.
fn weigh(trouble: Int) -> Int {
  if trouble > 0 { 30 + 2 * trouble } else { max(0, trouble + 8) }
}

// Other things being equal, these are the postures that a teacher would try first.
table reluctance(posture: Posture) -> Int {
  :burmese      => 0
  :bench        => 10
  :cross_legged => 20
  :astride      => 20
  :chair        => 35
}

// What an earlier sitting says against this one.
fn doubt(trial: Trial, posture: Posture, built: Heights) -> Int {
  if trial.answers.is_comfortable() or trial.setup.posture.family != posture.family { return 0 }
  if trial.answers.pain == :painless { return 10 }
  if is_gentler(posture, built, trial.heights) { 25 } else { 150 }
}

// On the floor, more height opens the knees and hips, and more support takes their weight. A chair
// has no such direction.
pub fn is_gentler(posture: Posture, built: Heights, before: Heights) -> Bool {
  if posture == :chair { return true }
  built != before and built.seat >= before.seat and built.support >= before.support
}
