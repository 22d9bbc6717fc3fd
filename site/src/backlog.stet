// What a tab has been told and hasn't been able to save. It's kept as changes, so that they can be
// made to whatever other tabs save in the meantime.
import ./changes { Change, apply }
import ./fitting { Fitting }

// `forgotten` is what was saved when "New sitter" was confirmed.
pub type Backlog {
  pub readonly changes: List<Change> = [],
  pub readonly forgotten: Fitting? = none,
}

pub fn Backlog.new() -> Backlog { Backlog {} }

pub fn Backlog.is_empty(self) -> Bool { @changes.is_empty() and @forgotten is none }

pub fn Backlog.add(edit self, change: Change) {
  claim @changes == old @changes + [change] and identical(@forgotten, old @forgotten)

  @changes.push(change)
}

// The shelf belongs to the hall, so it stays for the next person.
pub fn Backlog.forget_sitter(edit self, saved: Fitting) {
  @changes.retain(change => change.is_to_the_shelf())
  @forgotten = saved
}

// Pain and injuries that were saved after "New sitter" may be the new sitter's, so they stay.
fn Backlog.forgets(self, saved: Fitting) -> Bool {
  gone = @forgotten else return false
  gone.trials == saved.trials and gone.injuries == saved.injuries and gone.drafts == saved.drafts
}

pub fn Backlog.applied_to(self, saved: Fitting) -> Fitting {
  // Nothing that another tab has saved is lost, and nor is a report that's waiting here.
  spec is_forgotten = @forgotten is some(gone)
    and gone.trials == saved.trials
    and gone.injuries == saved.injuries
    and gone.drafts == saved.drafts
  claim is_forgotten or every trial in saved.trials { result.trials.has(trial) }
  claim is_forgotten or every injury in saved.injuries {
    result.injuries.has(injury)
      or any change in @changes { change is :set_injury(joint, _) and joint == injury.joint }
  }

  claim is_forgotten or every draft in saved.drafts {
    result.drafts.has(draft) or any change in @changes { change.acts_on(draft) }
  }

  claim every change in @changes {
    if change is :report(draft) {
      any trial in result.trials {
        trial.setup == draft.setup and trial.answers == draft.answers
      }
    }
  }

  var fitting = if @forgets(saved) { Fitting(shelf: saved.shelf) } else { saved }
  for change in @changes { apply(change, edit fitting) }
  fitting
}
