// All that one sitter has said, which is what's saved of them. No suggestion is kept here as such:
// each is worked out afresh, so none can outlive a change to the shelf, a new injury or a report of
// pain.
import json { Json }
import ./figure { Body, Figure, agrees, fit }
import ./fitting { Fitting }
import ./postures { Injury, Joint, Onset, Posture }
import ./props { Shelf }
import ./safety
import ./setups { Setup }
import ./trials { Answers, Draft, Heights, Trial, heights }

// What the sitter has asked to try next, in place of the guide's own choice.
pub type Request = posture(Posture) | setup(Setup)
pub Request is Json

// The first `unlisted` of `reports` hurt before the sitter started again, and the rest are their
// tries. Old pain counts toward what's safe and nothing else, so `reports` is private, and other
// files ask a method. It's saved as one list so that an earlier version of the page heeds it all.
//
// `drafts` has the pain that's been ticked and not sent. There's only more than one if it was
// ticked in tabs that hadn't heard from each other.
pub type Profile {
  pub body: Body = Body {},
  pub injuries: List<Injury> = [],
  shelf_before_halls: Shelf = Shelf(),
  pub request: Request? = none,
  pub kept: Setup? = none,
  reports: List<Trial> = [],
  pub readonly unlisted: Size = 0,
  pub readonly drafts: List<Draft> = [],
}
  claim @unlisted <= @reports.size

pub Profile is Json {
  shelf_before_halls as "shelf"
  reports as "trials"
}

pub fn Profile.new() -> Profile { Profile {} }

// Before there were halls, the page saved its shelf in here. This is all that reads that field.
pub fn Profile.carried_on(take self) -> Fitting {
  claim identical(result.shelf, old @shelf_before_halls)
  claim identical(result.profile, Profile { ..old self, shelf_before_halls: Shelf() })

  shelf = replace(edit @shelf_before_halls, Shelf())
  Fitting { profile: self, shelf }
}

// The tries since the sitter last started again.
pub fn Profile.tries(self) -> [Trial] { @reports[@unlisted..] }

// The tries and the old pain, which only a claim can read.
pub spec fn Profile.all_reports(self) -> [Trial] { @reports }

pub fn Profile.has_same_reports(self, other: Profile) -> Bool { @reports == other.reports }

// Starting again doesn't take away a report of pain, so that still counts here.
pub fn Profile.count_reports(self, setup: Setup, built: Heights) -> Int {
  @reports.count(trial => trial.setup == setup and trial.heights == built)
}

// The figure as it's fitted to the measurements and the tries. Old pain doesn't shape it.
pub fn Profile.figure(self) -> Figure { fit(@body, @tries()) }

// The figure as it was once the try with this number had been answered for.
pub fn Profile.figure_at(self, number: Int) -> Figure { fit(@body, @tries()[..number]) }

// The figure as it would be fitted, if this were reported.
pub fn Profile.figure_after(self, draft: Draft) -> Figure {
  claim agrees(result, draft.trial())

  var figure = @figure()
  figure.learn(draft.trial())
  figure
}

pub spec fn Profile.is_safe(self, setup: Setup, shelf: Shelf) -> Bool {
  safety.is_safe(setup, @body, shelf, @injuries, @reports)
}

pub fn Profile.may_offer(self, setup: Setup, shelf: Shelf) -> Bool {
  claim result == @is_safe(setup, shelf)

  safety.may_offer(setup, @body, shelf, @injuries, @reports)
}

pub fn Profile.objection(self, posture: Posture) -> safety.Objection? {
  safety.objection(posture, @injuries, @reports)
}

// Whether this posture bends the joint as far as an injury or a sharp pain.
pub fn Profile.bends_too_far(self, joint: Joint, posture: Posture) -> Bool {
  safety.objection_at(joint, posture, @injuries, @reports) is not none
}

// Whether an injury or a sharp pain in this joint rules anything out.
pub fn Profile.is_sparing(self, joint: Joint) -> Bool {
  Posture.all.any(posture => @bends_too_far(joint, posture))
}

pub fn Profile.onset(self, joint: Joint) -> Onset? {
  @injuries.first_where(injury => injury.joint == joint)?.onset
}

pub fn Profile.set_injury(edit self, joint: Joint, onset: Onset?) {
  claim if onset is some(stated) { @injuries.has(Injury { joint, onset: stated }) }
  claim every injury in old @injuries { injury.joint == joint or @injuries.has(injury) }
  claim @reports == old @reports

  // An injury that's been taken back, or stated anew, no longer counts.
  claim every injury in @injuries {
    if injury.joint == joint { injury.onset == onset } else { (old @injuries).has(injury) }
  }

  @injuries.retain(injury => injury.joint != joint)
  if onset is some(stated) { @injuries.push(Injury { joint, onset: stated }) }
}

// The draft that has to be sent, or set back to no pain, before anything else is offered.
pub fn Profile.unfinished(self) -> Draft? { @drafts.last() }

// Gives a draft new answers. It's kept for as long as they say that something hurts.
pub fn Profile.revise(edit self, draft: Draft, answers: Answers) {
  @drafts.retain(other => other != draft)
  if answers.pain != :painless { @drafts.push(Draft { ..draft, answers }) }
}

// The first comfortable setup becomes the sitter's seat, until it stops being comfortable. `shelf`
// is what's left for them now, which decides whether a seat that they've kept can still be offered.
pub fn Profile.record(edit self, draft: Draft, shelf: Shelf) {
  spec setup = draft.setup
  spec answers = draft.answers
  claim @reports == old @reports + [Trial { setup, heights: heights(setup, draft.shelf), answers }]
  claim @injuries == old @injuries
  claim if answers.pain != :painless { not @is_safe(setup, shelf) }

  // A sitter who is comfortable on a safe setup has a seat, and one that they already had stays.
  claim if answers.is_comfortable() and (old self).is_safe(setup, shelf) {
    seat = if old @kept is some(kept) and (old self).is_safe(kept, shelf) { kept } else { setup }
    @kept == seat and @is_safe(seat, shelf)
  }

  @reports.push(draft.trial())
  @drafts.retain(other => other != draft)
  @request = none
  if draft.answers.is_comfortable() {
    has_seat = @kept is some(kept) and @may_offer(kept, shelf)
    if not has_seat { @kept = draft.setup }
  } else if @kept == draft.setup {
    @kept = none
  }
}

// The list, the kept seat and the request have gone, and of the reports just those of pain are
// left.
pub spec fn Profile.is_a_new_start_from(self, was: Profile) -> Bool {
  @tries().is_empty()
    and @reports == was.reports.filter(trial => trial.answers.pain != :painless)
    and identical(self, Profile {
      ..was,
      reports: @reports,
      unlisted: @unlisted,
      kept: none,
      request: none,
    })
}

pub fn Profile.start_again(edit self) {
  claim @is_a_new_start_from(old self)
  claim every shelf: Shelf { Fitting { profile: self, shelf }.seat() is none }

  // Nothing that was ruled out comes back, and nothing else is ruled out.
  claim every shelf: Shelf {
    every setup: Setup { @is_safe(setup, shelf) == (old self).is_safe(setup, shelf) }
  }

  @reports.retain(trial => trial.answers.pain != :painless)
  @unlisted = @reports.size
  @kept = none
  @request = none
}
