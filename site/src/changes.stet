// Everything that the page can do to one sitter's fitting, short of starting it again.
import ./figure { KneeLift, Shin, Thigh }
import ./fitting { Fitting, Request }
import ./postures { Injury, Joint, Onset }
import ./setups { Setup }
import ./trials { Answers, Draft, Trial, heights }

pub type Change =
  | set_thigh(Thigh)
  | set_shin(Shin)
  | set_knee_lift(KneeLift)
  | set_injury(Joint, Onset?)
  | revise(Draft, Answers)
  | report(Draft)
  | request(Request)
  | keep(Setup)

// Whether the sitter had this very draft in front of them, and sent it or changed its answers.
pub spec fn Change.acts_on(self, draft: Draft) -> Bool {
  match self {
    :revise(shown, _) | :report(shown) => shown == draft
    else => false
  }
}

// No report is lost or leaves the list, and an injury only goes when that joint is answered again.
pub spec fn forgets_nothing(was: Fitting, now: Fitting, change: Change) -> Bool {
  now.trials.size >= was.trials.size
    and now.trials[..was.trials.size] == was.trials
    and now.unlisted == was.unlisted
    and every injury in was.injuries {
      now.injuries.has(injury) or (change is :set_injury(joint, _) and joint == injury.joint)
    }
}

pub fn apply(change: Change, edit fitting: Fitting) {
  claim forgets_nothing(old fitting, fitting, change)

  // What the sitter says is taken down as they said it, and nothing else counts as a report.
  claim if change is :report(draft) {
    built = heights(draft.setup, draft.shelf)
    fitting.trials
      == old fitting.trials + [Trial { setup: draft.setup, heights: built, answers: draft.answers }]
  } else {
    fitting.trials == old fitting.trials
  }

  // Pain that's ticked stays, with its setup and its sizes, until it's sent or taken back.
  claim every draft in old fitting.drafts {
    change.acts_on(draft) or any kept in fitting.drafts { identical(kept, draft) }
  }

  claim if change is :revise(draft, answers) and answers.pain != :painless {
    fitting.unfinished() == Draft { ..draft, answers }
  }

  // Nothing else holds the sitter up.
  claim every draft in fitting.drafts {
    ((old fitting.drafts).has(draft) and not change.acts_on(draft))
      or (change is :revise(_, answers) and answers.pain != :painless and draft.answers == answers)
  }

  claim if change is :set_injury(joint, some(onset)) {
    fitting.injuries.has(Injury { joint, onset })
  }

  claim identical(fitting.shelf, old fitting.shelf)

  // Each control sets one number, so a tab that's behind can't undo what another has saved.
  claim Int(fitting.body.thigh != old fitting.body.thigh)
      + Int(fitting.body.shin != old fitting.body.shin)
      + Int(fitting.body.knee_lift != old fitting.body.knee_lift)
    <= 1

  match change {
    :set_thigh(thigh) => fitting.body.thigh = thigh
    :set_shin(shin) => fitting.body.shin = shin
    :set_knee_lift(knee_lift) => fitting.body.knee_lift = knee_lift
    :set_injury(joint, onset) => fitting.set_injury(joint, onset)
    :revise(draft, answers) => fitting.revise(draft, answers)
    :report(draft) => fitting.record(draft)
    :request(wanted) => fitting.request = wanted
    :keep(setup) => fitting.kept = setup
  }
}
