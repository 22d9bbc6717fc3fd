// Decides what "Try it" shows, and takes an answer about.
import ./advice { Suggestion }
import ./fitting { Fitting }
import ./shown { Shown }
import ./trials { Draft }

// The first of these that applies is the one that's shown.
pub type PromptKind =
  | ticked_pain  // It has to be sent, or set back to "No pain".
  | question     // "Did you sit on this one?"
  | sat_on       // They've said yes to that, and have yet to say how it felt.
  | suggestion(Suggestion)

// The draft has the setup, at the sizes to draw. It only has answers if they're ticked pain.
pub data Prompt { kind: PromptKind, draft: Draft }

// Whether the setup has given way to another. It's then only asked about, and isn't on offer.
pub fn Prompt.is_displaced(self) -> Bool { @kind is :question | :sat_on }

// `shown` is what this tab has shown the sitter and has had no answer for, and `next` is the
// guide's suggestion. The result is none when there's nothing to show.
pub fn prompt(fitting: Fitting, shown: Shown?, next: Suggestion?) -> Prompt? {
  spec drafts = fitting.profile.drafts
  spec is_displaced = shown is some(earlier) and earlier.stage != :on_offer
  claim (result is none) == (drafts.is_empty() and not is_displaced and next is none)

  // Nothing is suggested while pain is ticked, or while an earlier setup awaits its answer.
  claim if result is some(prompted) {
    match prompted.kind {
      :ticked_pain => drafts.last() == prompted.draft
      :question | :sat_on => drafts.is_empty()
        and shown is some(earlier)
        and earlier.stage == (if prompted.kind == :question { :in_question } else { :sat_on })
        and prompted.draft == Draft { setup: earlier.setup, shelf: earlier.shelf }
      :suggestion(suggested) => drafts.is_empty()
        and not is_displaced
        and next == suggested
        and prompted.draft == Draft { setup: suggested.setup, shelf: fitting.shelf }
    }
  }

  if fitting.profile.unfinished() is some(draft) { return Prompt { kind: :ticked_pain, draft } }
  if shown is some(earlier) and earlier.stage != :on_offer {
    return Prompt {
      kind: if earlier.stage == :in_question { :question } else { :sat_on },
      draft: Draft { setup: earlier.setup, shelf: earlier.shelf },
    }
  }

  suggested = try next
  Prompt {
    kind: :suggestion(suggested),
    draft: Draft { setup: suggested.setup, shelf: fitting.shelf },
  }
}
