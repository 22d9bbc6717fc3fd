// Chooses what to try next, and what to alternate with on a long day.
import ./figure { Figure }
import ./fitting { Fitting }
import ./profile { Request }
import ./ranking { Option, is_gentler, is_open, ranked }
import ./safety
import ./setups { Setup, catalog, is_one_change }
import ./trials { Symptom, Trial, heights }
import ./props { Shelf }

// Changing posture is a bigger step than changing a prop, so it has to promise this much more.
const cost_of_moving = 40

pub type Reason =
  | first_try
  | requested
  | comfortable
  | resized
  | mends(Symptom)
  | eases_ache
  | replaces
  | new_posture

pub data Suggestion { setup: Setup, reason: Reason }

// This is none when nothing can be offered, or when no single change is left that might help.
pub fn suggest(fitting: Fitting) -> Suggestion? {
  claim if result is some(next) { fitting.is_safe(next.setup) }

  // Unless the sitter asks for something else, they stay where they are or change one thing.
  claim if result is some(next)
      and next.reason != :requested
      and fitting.tries().last() is some(last) {
    if next.reason == :comfortable {
      next.setup == last.setup and last.answers.is_comfortable()
    } else if next.reason == :resized {
      next.setup == last.setup and not feels_like(last.setup, last, fitting.shelf)
    } else {
      is_one_change(last.setup, next.setup)
    }
  }

  claim if result is some(next) and next.reason == :requested {
    fitting.profile.request == :setup(next.setup)
      or fitting.profile.request == :posture(next.setup.posture)
  }

  // With no tries listed and nothing asked for, it's a first try, whatever came before.
  claim if result is some(next) and fitting.tries().is_empty() and fitting.profile.request is none {
    next.reason == :first_try
  }

  // Nothing is called comfortable at a height that the sitter hasn't sat on.
  claim if result is some(next) and next.reason == :comfortable {
    fitting.tries().last() is some(last) and feels_like(next.setup, last, fitting.shelf)
  }

  // If the latest try is out of date and safe, it's sat on again, unless they want another setup.
  claim if fitting.tries().last() is some(last)
      and fitting.is_safe(last.setup)
      and not feels_like(last.setup, last, fitting.shelf) {
    result is some(next)
      and next.reason == if next.setup == last.setup { Reason.resized } else { :requested }
  }

  // The guide never gives up while a posture that's open has yet to be tried.
  claim every setup in catalog {
    if is_open(setup, fitting)
        and fitting.tries().all(trial => trial.setup.posture != setup.posture) {
      result is not none
    }
  }

  // The sitter gets any open posture that they ask for, and any safe setup.
  claim every setup in catalog {
    if is_open(setup, fitting) and fitting.profile.request == :posture(setup.posture) {
      result is some(next) and next.setup.posture == setup.posture
    }
  }

  claim if fitting.profile.request is some(:setup(wanted)) and fitting.is_safe(wanted) {
    result is some(next) and next.setup == wanted and next.reason is :requested | :resized
  }

  // Someone who is comfortable isn't moved.
  claim if fitting.profile.request is none
      and fitting.tries().last() is some(last)
      and last.answers.is_comfortable()
      and fitting.is_safe(last.setup) {
    reason = if feels_like(last.setup, last, fitting.shelf) { Reason.comfortable } else { :resized }
    result == Suggestion { setup: last.setup, reason }
  }

  // If their seat has been taken, and one change would rebuild it, that's what they get.
  claim every setup in catalog {
    if fitting.profile.request is none
        and fitting.tries().last() is some(last)
        and last.answers.is_comfortable()
        and is_open(setup, fitting)
        and is_one_change(last.setup, setup)
        and feels_like(setup, last, fitting.shelf) {
      result is some(next)
        and (next.setup == last.setup or feels_like(next.setup, last, fitting.shelf))
    }
  }

  options = ranked(fitting)
  resized = resized_setup(fitting)
  if fitting.profile.request is some(request)
      and grant(request, options, fitting) is some(setup)
      and setup != resized {
    return Suggestion { setup, reason: :requested }
  }

  if resized is some(setup) { return Suggestion { setup, reason: :resized } }

  last = fitting.tries().last()
    else return Suggestion { setup: (try options.first()).setup, reason: :first_try }

  if last.answers.is_comfortable() and fitting.may_offer(last.setup) {
    return Suggestion { setup: last.setup, reason: :comfortable }
  }

  steps = options.filter(option => is_one_change(last.setup, option.setup))
  if last.answers.is_comfortable()
      and steps.first_where(step => safety.repeats(last, step.setup, step.heights)) is some(twin) {
    return Suggestion { setup: twin.setup, reason: :replaces }
  }

  choose_step(steps, last, fitting)
}

spec fn feels_like(setup: Setup, trial: Trial, shelf: Shelf) -> Bool {
  setup.posture == trial.setup.posture
    and (heights(setup, shelf).seat - trial.heights.seat).abs() < 10
    and (heights(setup, shelf).support - trial.heights.support).abs() < 10
}

// The latest try's setup, if it's still safe and has changed height since.
fn resized_setup(fitting: Fitting) -> Setup? {
  last = try fitting.tries().last()
  if fitting.is_out_of_date(last) and fitting.may_offer(last.setup) { last.setup } else { none }
}

// A particular setup only has to be safe, so that the sitter can always say that their seat hurts.
fn grant(request: Request, options: [Option], fitting: Fitting) -> Setup? {
  match request {
    :posture(posture) => options.first_where(option => option.setup.posture == posture)?.setup
    :setup(setup) => if fitting.may_offer(setup) { setup } else { none }
  }
}

fn choose_step(steps: [Option], last: Trial, fitting: Fitting) -> Suggestion? {
  claim if result is some(next) {
    next.reason is not :comfortable | :resized | :requested
      and any step in steps { step.setup == next.setup }
  }

  claim every step in steps {
    posture = step.setup.posture
    if posture != last.setup.posture
        and fitting.tries().all(trial => trial.setup.posture != posture) {
      result is not none
    }
  }

  figure = fitting.profile.figure()
  untried = steps.filter(step => fitting.trial_like(step.setup) is none)
  move: read Option? =
    untried.first_where(step => is_worth_moving_to(step, last, figure, fitting.tries()))
  for step in untried {
    if move is some(other) and step.strain > other.strain + cost_of_moving { break }
    if benefit(step, last, figure, fitting.shelf) is some(reason) {
      return Suggestion { setup: step.setup, reason }
    }
  }

  Suggestion { setup: (try move).setup, reason: :new_posture }
}

// A posture that has had its turn only gets another if the figure expects no trouble in it.
fn is_worth_moving_to(step: Option, last: Trial, figure: Figure, trials: [Trial]) -> Bool {
  posture = step.setup.posture
  if posture == last.setup.posture { return false }
  not trials.any(trial => trial.setup.posture == posture)
    or figure.symptoms(posture, step.heights).is_empty()
}

// What a change of props would do for the last complaint, if anything. The two setups are compared
// at today's sizes, so that resizing a prop isn't taken for the effect of the change.
fn benefit(step: Option, last: Trial, figure: Figure, shelf: Shelf) -> Reason? {
  claim result is not some(:comfortable | :resized | :requested)

  posture = last.setup.posture
  if step.setup.posture != posture { return none }
  if last.answers.is_comfortable() { return :replaces }
  is_aching = last.answers.pain != :painless
  today = heights(last.setup, shelf)
  if is_aching and not [last.heights, today].all(hurt => is_gentler(posture, step.heights, hurt)) {
    return none
  }

  for symptom in last.answers.symptoms() {
    if figure.trouble(symptom, posture, step.heights) < figure.trouble(symptom, posture, today) {
      return :mends(symptom)
    }
  }

  if is_aching { :eases_ache } else { none }
}

// The best seat that's as different from this one as the shelf and the sitter's joints allow.
pub fn for_long_days(fitting: Fitting, seat: Setup) -> Setup? {
  claim if result is some(other) { fitting.is_safe(other) and other != seat }
  claim if result is some(other) {
    is_open(other, fitting) and feels_different(other, seat, fitting.shelf)
  }

  // There's a second seat whenever one is open. It's of another family if any of those is, and
  // otherwise of another posture if any of those is.
  claim every setup in catalog {
    if is_open(setup, fitting) and feels_different(setup, seat, fitting.shelf) {
      result is some(other)
        and (setup.posture.family == seat.posture.family
          or other.posture.family != seat.posture.family)
        and (setup.posture == seat.posture or other.posture != seat.posture)
    }
  }

  usual = Trial {
    setup: seat,
    heights: trials.heights(seat, fitting.shelf),
    answers: trials.Answers {},
  }

  others = ranked(fitting).filter(option => not safety.repeats(usual, option.setup, option.heights))
  others.min_by(option => likeness(option.setup, seat))?.setup
}

spec fn feels_different(a: Setup, b: Setup, shelf: Shelf) -> Bool {
  a.posture != b.posture
    or (heights(a, shelf).seat - heights(b, shelf).seat).abs() >= 10
    or (heights(a, shelf).support - heights(b, shelf).support).abs() >= 10
}

fn likeness(a: Setup, b: Setup) -> Int {
  if a.posture == b.posture { 2 } else if a.posture.family == b.posture.family { 1 } else { 0 }
}

// Of the setups that were tried without pain, the one with the fewest complaints on its last try.
pub fn closest_so_far(fitting: Fitting) -> Setup? {
  claim if result is some(setup) { fitting.is_safe(setup) }

  // It's one that they've tried, and there is one as long as any of their tries is still safe.
  claim if result is some(setup) {
    any trial in fitting.tries() { trial.setup == setup }
  }

  claim every trial in fitting.tries() {
    if fitting.is_safe(trial.setup) { result is not none }
  }

  // No safe try had fewer complaints, the last time that each was sat on.
  claim every trial in fitting.tries() {
    if result is some(setup) and fitting.is_safe(trial.setup) {
      latest_complaints(setup, fitting.tries()) <= latest_complaints(trial.setup, fitting.tries())
    }
  }

  open = fitting.tries().reversed().filter(trial => fitting.may_offer(trial.setup))
  open.min_by(trial => complaints_about(trial.setup, fitting))?.setup
}

fn complaints_about(tried: Setup, fitting: Fitting) -> Int {
  claim result == latest_complaints(tried, fitting.tries())

  (fitting.trial_of(tried) else panic("the setup has been tried")).answers.symptoms().size
}

spec fn latest_complaints(setup: Setup, trials: [Trial]) -> Int {
  latest = trials.last_where(trial => trial.setup == setup) else return 0
  said = latest.answers
  Int(said.has_gap == true) + Int(said.slumps == true) + Int(said.is_numb == true)
}
