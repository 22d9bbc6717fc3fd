// Everything that the page can do to one sitter's profile, short of starting it again.
import ./figure { KneeLift, Shin, Thigh }
import ./postures { Injury, Joint, Onset }
import ./profile { Profile, Request }
import ./props { Shelf }
import ./setups { Setup }
import ./trials { Answers, Draft, Trial, heights }

pub type ProfileChange =
  | set_thigh(Thigh)
  | set_shin(Shin)
  | set_knee_lift(KneeLift)
  | set_injury(Joint, Onset?)
  | revise(Draft, Answers)
  | report(Draft)
  | request(Request)
  | keep(Setup)

// Whether the sitter had this very draft in front of them, and sent it or changed its answers.
pub spec fn ProfileChange.acts_on(self, draft: Draft) -> Bool {
  match self {
    :revise(seen, _) | :report(seen) => seen == draft
    else => false
  }
}

// No report is lost or leaves the list, and an injury only goes when that joint is answered again.
pub spec fn forgets_nothing(was: Profile, now: Profile, change: ProfileChange) -> Bool {
  now.all_reports().size >= was.all_reports().size
    and now.all_reports()[..was.all_reports().size] == was.all_reports()
    and now.unlisted == was.unlisted
    and every injury in was.injuries {
      now.injuries.has(injury) or (change is :set_injury(joint, _) and joint == injury.joint)
    }
}

// `shelf` is what's left for this sitter.
pub fn apply(change: ProfileChange, edit profile: Profile, shelf: Shelf) {
  claim forgets_nothing(old profile, profile, change)

  // What the sitter says is taken down as they said it, and nothing else counts as a report.
  claim if change is :report(draft) {
    built = heights(draft.setup, draft.shelf)
    profile.all_reports()
      == old profile.all_reports()
        + [Trial { setup: draft.setup, heights: built, answers: draft.answers }]
  } else {
    profile.all_reports() == old profile.all_reports()
  }

  // Pain that's ticked stays, with its setup and its sizes, until it's sent or taken back.
  claim every draft in old profile.drafts {
    change.acts_on(draft) or any kept in profile.drafts { identical(kept, draft) }
  }

  claim if change is :revise(draft, answers) and answers.pain != :painless {
    profile.unfinished() == Draft { ..draft, answers }
  }

  // Nothing else holds the sitter up.
  claim every draft in profile.drafts {
    ((old profile.drafts).has(draft) and not change.acts_on(draft))
      or (change is :revise(_, answers) and answers.pain != :painless and draft.answers == answers)
  }

  claim if change is :set_injury(joint, some(onset)) {
    profile.injuries.has(Injury { joint, onset })
  }

  // Each control sets one number, so a tab that's behind can't undo what another has saved.
  claim Int(profile.body.thigh != old profile.body.thigh)
      + Int(profile.body.shin != old profile.body.shin)
      + Int(profile.body.knee_lift != old profile.body.knee_lift)
    <= 1

  match change {
    :set_thigh(thigh) => profile.body.thigh = thigh
    :set_shin(shin) => profile.body.shin = shin
    :set_knee_lift(knee_lift) => profile.body.knee_lift = knee_lift
    :set_injury(joint, onset) => profile.set_injury(joint, onset)
    :revise(draft, answers) => profile.revise(draft, answers)
    :report(draft) => profile.record(draft, shelf)
    :request(wanted) => profile.request = wanted
    :keep(setup) => profile.kept = setup
  }
}
