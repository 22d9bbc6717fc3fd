// All that's known about one sitter. No suggestion is kept here as such: each is worked out afresh,
// so none can outlive a change to the shelf, a new injury or a report of pain.
import json { Json }
import ./figure { Body, Figure, agrees, fit }
import ./postures { Injury, Joint, Onset, Posture }
import ./props { Shelf }
import ./safety
import ./setups { Setup }
import ./trials { Answers, Draft, Trial, heights }

// What the sitter has asked to try next, in place of the guide's own choice.
pub type Request = posture(Posture) | setup(Setup)
pub Request is Json

// Only `record` and `start_again` can write to `trials`, and neither loses a report of pain. The
// first `unlisted` of them hurt before the sitter started again, and only count toward what's safe.
// They stay in `trials` so that an earlier version of the page heeds them too, and saves them.
// `drafts` has the pain that's been ticked and not sent. There's only more than one if it was
// ticked in tabs that hadn't heard from each other.
pub type Fitting {
  pub body: Body = Body {},
  pub injuries: List<Injury> = [],
  pub shelf: Shelf = Shelf(),
  pub request: Request? = none,
  pub kept: Setup? = none,
  pub readonly trials: List<Trial> = [],
  pub readonly unlisted: Size = 0,
  pub readonly drafts: List<Draft> = [],
}
  claim @unlisted <= @trials.size

pub Fitting is Json

pub fn Fitting.new(take shelf: Shelf = Shelf()) -> Fitting { Fitting { shelf } }

// The tries since the sitter last started again.
pub fn Fitting.listed(self) -> [Trial] { @trials[@unlisted..] }

pub spec fn Fitting.is_the_same_but_for_the_shelf(self, other: Fitting) -> Bool {
  identical(self, Fitting { ..other, shelf: @shelf })
}

pub spec fn Fitting.is_safe(self, setup: Setup) -> Bool {
  safety.is_safe(setup, @body, @shelf, @injuries, @trials)
}

pub fn Fitting.may_offer(self, setup: Setup) -> Bool {
  claim result == @is_safe(setup)

  safety.may_offer(setup, @body, @shelf, @injuries, @trials)
}

pub fn Fitting.objection(self, posture: Posture) -> safety.Objection? {
  safety.objection(posture, @injuries, @trials)
}

// The seat that the sitter has settled on, for as long as it can still be offered.
pub fn Fitting.kept_seat(self) -> Setup? {
  claim if result is some(setup) { @is_safe(setup) and @kept == setup }
  claim if @kept is some(setup) and @is_safe(setup) { result == setup }

  setup = try @kept
  if @may_offer(setup) { setup } else { none }
}

// The card's seat. While no kept seat can be offered, the latest comfortable setup stands in.
pub fn Fitting.seat(self) -> Setup? {
  claim if result is some(setup) {
    @is_safe(setup) and (@kept == setup or @was_comfortable(setup))
  }

  claim if @kept is some(setup) and @is_safe(setup) { result == setup }

  // Nobody goes without a seat while a setup that they last found comfortable is safe.
  claim every trial in @listed() {
    if @is_safe(trial.setup) and @was_comfortable(trial.setup) { result is not none }
  }

  @kept_seat()
    else @listed()
      .last_where(trial => @was_comfortable(trial.setup) and @may_offer(trial.setup))?.setup
}

// The draft that has to be sent, or set back to no pain, before anything else is offered.
pub fn Fitting.unfinished(self) -> Draft? { @drafts.last() }

// Gives a draft new answers. It's kept for as long as they say that something hurts.
pub fn Fitting.revise(edit self, draft: Draft, answers: Answers) {
  @drafts.retain(other => other != draft)
  if answers.pain != :painless { @drafts.push(Draft { ..draft, answers }) }
}

// The first comfortable setup becomes the sitter's seat, until it stops being comfortable.
pub fn Fitting.record(edit self, draft: Draft) {
  spec setup = draft.setup
  spec answers = draft.answers
  claim @trials == old @trials + [Trial { setup, heights: heights(setup, draft.shelf), answers }]
  claim identical(@shelf, old @shelf) and @injuries == old @injuries
  claim if answers.pain != :painless { not @is_safe(setup) }

  // A sitter who is comfortable on a safe setup has a seat, and one that they already had stays.
  claim if answers.is_comfortable() and (old self).is_safe(setup) {
    seat = if old @kept is some(kept) and (old self).is_safe(kept) { kept } else { setup }
    @kept == seat and @is_safe(seat)
  }

  @trials.push(draft.trial())
  @drafts.retain(other => other != draft)
  @request = none
  if draft.answers.is_comfortable() {
    if @kept_seat() is none { @kept = draft.setup }
  } else if @kept == draft.setup {
    @kept = none
  }
}

// The list, the kept seat and the request have gone, and of the reports just those of pain are
// left.
pub spec fn Fitting.is_a_new_start_from(self, was: Fitting) -> Bool {
  @listed().is_empty()
    and @trials == was.trials.filter(trial => trial.answers.pain != :painless)
    and identical(self, Fitting {
      ..was,
      trials: @trials,
      unlisted: @unlisted,
      kept: none,
      request: none,
    })
}

pub fn Fitting.start_again(edit self) {
  claim @is_a_new_start_from(old self) and @seat() is none

  // Nothing that was ruled out comes back, and nothing else is ruled out.
  claim every setup: Setup { @is_safe(setup) == (old self).is_safe(setup) }

  @trials.retain(trial => trial.answers.pain != :painless)
  @unlisted = @trials.size
  @kept = none
  @request = none
}

// The figure as it would be fitted, if this were reported.
pub fn Fitting.figure_after(self, draft: Draft) -> Figure {
  claim agrees(result, draft.trial())

  var figure = fit(@body, @listed())
  figure.learn(draft.trial())
  figure
}

// The postures that this report would rule out by itself.
pub fn Fitting.postures_lost_by(self, setup: Setup, answers: Answers) -> List<Posture> {
  spec report = Trial { setup, heights: heights(setup, @shelf), answers }
  claim every posture: Posture {
    result.has(posture) != safety.spares_joints(posture, [], [report])
  }

  alone = [Trial { setup, heights: heights(setup, @shelf), answers }]
  Posture.all.filter(posture => safety.objection(posture, [], alone) is not none)
}

// Whether an injury or a sharp pain in this joint rules anything out.
pub fn Fitting.is_sparing(self, joint: Joint) -> Bool {
  Posture.all.any(posture => safety.objection_at(joint, posture, @injuries, @trials) is not none)
}

pub fn Fitting.onset(self, joint: Joint) -> Onset? {
  @injuries.first_where(injury => injury.joint == joint)?.onset
}

pub fn Fitting.set_injury(edit self, joint: Joint, onset: Onset?) {
  claim if onset is some(stated) { @injuries.has(Injury { joint, onset: stated }) }
  claim every injury in old @injuries { injury.joint == joint or @injuries.has(injury) }
  claim @trials == old @trials

  // An injury that's been taken back, or stated anew, no longer counts.
  claim every injury in @injuries {
    if injury.joint == joint { injury.onset == onset } else { (old @injuries).has(injury) }
  }

  @injuries.retain(injury => injury.joint != joint)
  if onset is some(stated) { @injuries.push(Injury { joint, onset: stated }) }
}

fn Fitting.was_comfortable(self, setup: Setup) -> Bool {
  @trial_of(setup) is some(latest) and latest.answers.is_comfortable()
}

// The latest sitting on these very props.
pub fn Fitting.trial_of(self, setup: Setup) -> Trial? {
  @listed().last_where(trial => trial.setup == setup)
}

// Whether a try's props now stand 1 cm or more from where they did when it was sat on.
pub fn Fitting.is_out_of_date(self, trial: Trial) -> Bool {
  not safety.feel_alike(trial.heights, heights(trial.setup, @shelf))
}

// The latest sitting on these very props, if what was said of it still applies.
pub fn Fitting.current_trial_of(self, setup: Setup) -> Trial? {
  spec today = heights(setup, @shelf)
  claim if @trial_of(setup) is some(latest) {
    is_as_high = (latest.heights.seat - today.seat).abs() < 10
      and (latest.heights.support - today.support).abs() < 10
    if is_as_high { result == latest } else { result is none }
  } else {
    result is none
  }

  latest = try @trial_of(setup)
  if @is_out_of_date(latest) { none } else { latest }
}

// The latest sitting on this setup, or on one that would feel just like it.
pub fn Fitting.trial_like(self, setup: Setup) -> Trial? {
  built = heights(setup, @shelf)
  @listed().last_where(trial => safety.repeats(trial, setup, built))
}
