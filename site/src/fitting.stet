// A sitter's profile beside the shelf that's left for them, which is all that a suggestion or a
// card is worked out from. `Hall.fitting_of` puts the two together, and a fitting is never saved.
import ./postures { Posture }
import ./profile { Profile }
import ./props { Shelf }
import ./safety
import ./setups { Setup }
import ./trials { Answers, Trial, heights }

pub data Fitting { profile: Profile, shelf: Shelf }

pub fn Fitting.new(take shelf: Shelf = Shelf()) -> Fitting { Fitting { profile: Profile(), shelf } }

pub fn Fitting.tries(self) -> [Trial] { @profile.tries() }

pub spec fn Fitting.is_safe(self, setup: Setup) -> Bool { @profile.is_safe(setup, @shelf) }

pub fn Fitting.may_offer(self, setup: Setup) -> Bool {
  claim result == @is_safe(setup)

  @profile.may_offer(setup, @shelf)
}

// The seat that the sitter has settled on, for as long as it can still be offered.
pub fn Fitting.kept_seat(self) -> Setup? {
  claim if result is some(setup) { @is_safe(setup) and @profile.kept == setup }
  claim if @profile.kept is some(setup) and @is_safe(setup) { result == setup }

  setup = try @profile.kept
  if @may_offer(setup) { setup } else { none }
}

// The card's seat. While no kept seat can be offered, the latest comfortable setup stands in.
pub fn Fitting.seat(self) -> Setup? {
  claim if result is some(setup) {
    @is_safe(setup) and (@profile.kept == setup or @was_comfortable(setup))
  }

  claim if @profile.kept is some(setup) and @is_safe(setup) { result == setup }

  // Nobody goes without a seat while a setup that they last found comfortable is safe.
  claim every trial in @tries() {
    if @is_safe(trial.setup) and @was_comfortable(trial.setup) { result is not none }
  }

  @kept_seat()
    else @tries()
      .last_where(trial => @was_comfortable(trial.setup) and @may_offer(trial.setup))?.setup
}

// The postures that this report would rule out by itself.
pub fn Fitting.postures_lost_by(self, setup: Setup, answers: Answers) -> List<Posture> {
  spec report = Trial { setup, heights: heights(setup, @shelf), answers }
  claim every posture: Posture {
    result.has(posture) != safety.spares_joints(posture, [], [report])
  }

  alone = [Trial { setup, heights: heights(setup, @shelf), answers }]
  Posture.all.filter(posture => safety.objection(posture, [], alone) is not none)
}

fn Fitting.was_comfortable(self, setup: Setup) -> Bool {
  @trial_of(setup) is some(latest) and latest.answers.is_comfortable()
}

// The latest sitting on these very props.
pub fn Fitting.trial_of(self, setup: Setup) -> Trial? {
  @tries().last_where(trial => trial.setup == setup)
}

// Whether a try's props now stand 1 cm or more from where they did when it was sat on.
pub fn Fitting.is_out_of_date(self, trial: Trial) -> Bool {
  not safety.feel_alike(trial.heights, heights(trial.setup, @shelf))
}

// The latest sitting on these very props, if what was said of it still applies.
pub fn Fitting.current_trial_of(self, setup: Setup) -> Trial? {
  spec today = heights(setup, @shelf)
  claim if @trial_of(setup) is some(latest) {
    is_as_high = (latest.heights.seat - today.seat).abs() < 10
      and (latest.heights.support - today.support).abs() < 10
    if is_as_high { result == latest } else { result is none }
  } else {
    result is none
  }

  latest = try @trial_of(setup)
  if @is_out_of_date(latest) { none } else { latest }
}

// The latest sitting on this setup, or on one that would feel just like it.
pub fn Fitting.trial_like(self, setup: Setup) -> Trial? {
  built = heights(setup, @shelf)
  @tries().last_where(trial => safety.repeats(trial, setup, built))
}
