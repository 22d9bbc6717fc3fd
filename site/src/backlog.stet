// What a tab has been told and hasn't been able to save. It's kept as changes, so that they can be
// made to whatever other tabs save in the meantime.
import ./hall { Hall, Refusal, SitterId }
import ./hall_changes { HallChange, apply, has_draft, has_report_if_here }
import ./trials { Draft }

pub type Backlog { pub readonly changes: List<HallChange> = [] }

pub fn Backlog.new() -> Backlog { Backlog {} }

pub fn Backlog.is_empty(self) -> Bool { @changes.is_empty() }

pub fn Backlog.add(edit self, change: HallChange) {
  claim @changes == old @changes + [change]

  @changes.push(change)
}

// Takes out the changes that can't be made to what's saved, so that none of them can take effect
// later, and gives each reason once.
pub fn Backlog.drop_refused(edit self, saved: Hall) -> List<Refusal> {
  var hall = saved, refusals = List<Refusal>()
  for change in replace(edit @changes, []) {
    apply(change, edit hall) catch refusal {
      if not refusals.has(refusal) { refusals.push(refusal) }
      continue
    }

    @changes.push(change)
  }

  refusals
}

spec fn Backlog.is_the_same_sitter_after(self, at: Int, id: SitterId) -> Bool {
  every later in 0..@changes.size { later <= at or not @changes[later].may_add(id) }
}

spec fn Backlog.clears_after(self, at: Int, id: SitterId, draft: Draft) -> Bool {
  any later in 0..@changes.size {
    later > at and @changes[later].clears(id, draft.setup, draft.answers)
  }
}

pub fn Backlog.applied_to(self, saved: Hall) -> Hall {
  // Nothing that another tab has saved is lost, unless it was there when "Forget" was confirmed, or
  // was painless and there when "Start again" was.
  claim every id, was in saved.sitters {
    every trial in was.profile.all_reports() {
      (result.sitters.get(id) is some(now) and now.profile.all_reports().has(trial))
        or any change in @changes {
          (change.forgets(id) is some(seen) and seen.all_reports().has(trial))
            or change.clears(id, trial.setup, trial.answers)
        }
    }
  }

  claim every id, was in saved.sitters {
    every injury in was.profile.injuries {
      (result.sitters.get(id) is some(now) and now.profile.injuries.has(injury))
        or any change in @changes {
          (change.forgets(id) is some(seen) and seen.injuries.has(injury))
            or (change.profile_change_for(id) is some(:set_injury(joint, _))
              and joint == injury.joint)
        }
    }
  }

  claim every id, was in saved.sitters {
    every draft in was.profile.drafts {
      has_draft(result, id, draft) or any change in @changes { change.lets_go_of(id, draft) }
    }
  }

  // Nor is a report that's waiting here, if its sitter is in the hall and came before it.
  claim every id: SitterId {
    every at in 0..@changes.size {
      if @changes[at].profile_change_for(id) is some(:report(draft))
          and @is_the_same_sitter_after(at, id) {
        has_report_if_here(result, id, draft) or @clears_after(at, id, draft)
      }
    }
  }

  var hall = saved
  for done, change in @changes {
    invariant every id: SitterId {
      every at in 0..done {
        if @changes[at].profile_change_for(id) is some(:report(draft))
            and @is_the_same_sitter_after(at, id) {
          has_report_if_here(hall, id, draft) or @clears_after(at, id, draft)
        }
      }
    }

    // The tab is told of a refusal by `drop_refused`.
    apply(change, edit hall) catch _ { continue }
  }

  hall
}
