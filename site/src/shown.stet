// A setup that a tab has shown, and that hasn't been answered for. The page can't know whether the
// sitter sat down, so it asks before an answer can go to any other.
import json { Json }
import ./fitting { Fitting }
import ./profile { Profile }
import ./props { Shelf }
import ./setups { Setup }
import ./trials { Draft, Heights, heights }

// A setup is in question once it has been displaced, and sat on once the sitter has said yes.
pub type Stage = on_offer | in_question | sat_on
pub Stage is Json

// `shelf` is the sitter's when this was last on offer. `reports` counts those that they'd already
// made on it at these heights, so one more is its answer, from whichever tab.
pub data Shown is Json { setup: Setup, shelf: Shelf, reports: Int, stage: Stage = :on_offer }

pub fn Shown.new(draft: Draft, profile: Profile) -> Shown {
  reports = profile.count_reports(draft.setup, heights(draft.setup, draft.shelf))
  Shown { setup: draft.setup, shelf: draft.shelf, reports }
}

pub fn Shown.heights(self) -> Heights { heights(@setup, @shelf) }

// `offered` is the suggestion for this fitting, if that's one to answer for.
pub fn Shown.is_offered(self, fitting: Fitting, offered: Setup?) -> Bool {
  offered == @setup and heights(@setup, fitting.shelf) == @heights()
}

// `is_own_edit` says that any change to the shelf since the last call was made by this sitter, in
// this tab. The result is none once there's nothing to ask about.
pub fn Shown.updated(self, fitting: Fitting, offered: Setup?, is_own_edit: Bool = false) -> Shown? {
  // It never turns into another setup, or takes on other heights.
  claim if result is some(now) { now.setup == @setup and now.heights() == @heights() }

  // Nothing but an answer ends a question, and nothing but the sitter says yes to one.
  spec said = fitting.profile.all_reports()
  spec is_answered =
    said.count(trial => trial.setup == @setup and trial.heights == @heights()) > @reports
  claim if @stage != :on_offer {
    result?.stage == if is_answered { none } else { @stage }
  }

  claim if is_answered { result is none }

  // It's put in question just when another's change to the shelf may be what has displaced it.
  spec is_displaced = offered != @setup or heights(@setup, fitting.shelf) != @heights()
  claim if @stage == :on_offer and not is_answered {
    if not is_displaced {
      result?.stage == :on_offer
    } else if is_own_edit or fitting.shelf == @shelf {
      result is none
    } else {
      result?.stage == :in_question
    }
  }

  // Starting again can lower the count.
  reports = fitting.profile.count_reports(@setup, @heights())
  if reports > @reports { return none }
  if @stage != :on_offer { return Shown { ..self, reports } }
  if @is_offered(fitting, offered) { return Shown { ..self, reports, shelf: fitting.shelf } }
  if is_own_edit or fitting.shelf == @shelf { return none }
  Shown { ..self, reports, stage: :in_question }
}
