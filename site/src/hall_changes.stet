// Everything that the page can do to the hall. The page saves through `apply` alone, so its claims
// cover every handler, including one that's added later.
import ./hall { Hall, SitterId }
import ./postures { Injury }
import ./profile { Profile }
import ./profile_changes { ProfileChange }
import ./props { Prop, Sink, Thickness }
import ./setups { Setup }
import ./trials { Answers, Draft, Trial }

pub type HallChange =
  | change_profile(SitterId, ProfileChange)
  | start_again(SitterId, seen: Profile)
  | admit(SitterId)
  | open(SitterId)
  | rename(SitterId, Text)
  | forget(SitterId, seen: Profile, successor: SitterId)
  | take_props(SitterId, Setup)
  | put_back(SitterId)
  | put_everything_back
  | set_thickness(Prop, Thickness)
  | set_sink(Prop, Sink)
  | recount(Prop, by: Int)
  | set_count(Prop, Int)
  | reset_shelf

pub fn HallChange.edits_shelf(self) -> Bool {
  self is :set_thickness(_, _) | :set_sink(_, _) | :recount(_, _) | :set_count(_, _) | :reset_shelf
}

pub spec fn HallChange.profile_change_for(self, id: SitterId) -> ProfileChange? {
  if self is :change_profile(who, inner) and who == id { inner } else { none }
}

// The profile that was there when it was confirmed that this sitter should be forgotten.
pub spec fn HallChange.forgets(self, id: SitterId) -> Profile? {
  if self is :forget(who, seen, _) and who == id { seen } else { none }
}

// The profile that was there when it was confirmed that this sitter should start again.
pub spec fn HallChange.restarts(self, id: SitterId) -> Profile? {
  if self is :start_again(who, seen) and who == id { seen } else { none }
}

pub spec fn HallChange.may_add(self, id: SitterId) -> Bool {
  self is :admit(who) | :forget(_, _, who) and who == id
}

pub spec fn HallChange.is_for(self, id: SitterId) -> Bool {
  match self {
    :change_profile(who, _) | :admit(who) | :open(who) | :rename(who, _) | :forget(who, _, _) =>
      who == id
    :start_again(who, _) | :take_props(who, _) | :put_back(who) => who == id
    else => false
  }
}

// Whether this sitter had this very draft in front of them, or it was there when they were
// forgotten.
pub spec fn HallChange.lets_go_of(self, id: SitterId, draft: Draft) -> Bool {
  (@profile_change_for(id) is some(inner) and inner.acts_on(draft))
    or (@forgets(id) is some(seen) and seen.drafts.has(draft))
}

// Whether such a report is painless, and was there when "Start again" was confirmed.
pub spec fn HallChange.clears(self, id: SitterId, setup: Setup, answers: Answers) -> Bool {
  answers.pain == :painless
    and @restarts(id) is some(seen)
    and any trial in seen.all_reports() { trial.setup == setup and trial.answers == answers }
}

pub spec fn has_draft(hall: Hall, id: SitterId, draft: Draft) -> Bool {
  hall.sitters.get(id) is some(sitter)
    and any own in sitter.profile.drafts { identical(own, draft) }
}

pub spec fn has_report_if_here(hall: Hall, id: SitterId, draft: Draft) -> Bool {
  if hall.sitters.get(id) is some(sitter) {
    any trial in sitter.profile.all_reports() {
      trial.setup == draft.setup and trial.answers == draft.answers
    }
  } else {
    true
  }
}

// This fails with a `Refusal` if the change can't be made.
pub fn apply(change: HallChange, edit hall: Hall) {
  // Nothing done for one sitter, or to the shelf, changes anything of another's.
  claim every id, was in old hall.sitters {
    change.is_for(id) or (hall.sitters.get(id) is some(now) and identical(now, was))
  }

  claim every id: SitterId {
    hall.held.get(id) == (old hall.held).get(id)
      or change is :put_everything_back
      or (change is :take_props(who, _) | :put_back(who) | :forget(who, _, _) and who == id)
  }

  // A profile only changes as its sitter answers or starts again, and only goes with the sitter.
  claim every id, was in old hall.sitters {
    if succeeds and change.forgets(id) is some(seen) {
      seen.all_reports() == was.profile.all_reports() and seen.injuries == was.profile.injuries
    } else if succeeds and change.restarts(id) is some(seen) {
      (seen.all_reports() == was.profile.all_reports()
          and seen.kept == was.profile.kept
          and seen.request == was.profile.request)
        and hall.sitters.get(id) is some(now)
        and now.name == was.name
        and now.profile.is_a_new_start_from(was.profile)
    } else if change.profile_change_for(id) is some(inner) {
      hall.sitters.get(id) is some(now)
        and profile_changes.forgets_nothing(was.profile, now.profile, inner)
    } else {
      hall.sitters.get(id) is some(now) and identical(now.profile, was.profile)
    }
  }

  // Whatever the change, nobody who is still here has lost a report of pain.
  claim every id, was in old hall.sitters {
    if hall.sitters.get(id) is some(now) and change.forgets(id) is none {
      every trial in was.profile.all_reports() {
        trial.answers.pain == :painless or now.profile.all_reports().has(trial)
      }
    }
  }

  claim every id: SitterId {
    every draft: Draft {
      if has_draft(old hall, id, draft) {
        has_draft(hall, id, draft) or change.lets_go_of(id, draft)
      }
    }
  }

  claim every id: SitterId {
    every draft: Draft {
      if has_report_if_here(old hall, id, draft) {
        has_report_if_here(hall, id, draft)
          or change.may_add(id)
          or change.clears(id, draft.setup, draft.answers)
      }
    }
  }

  // A report, a tick of pain and an injury are taken down for their sitter, if they're still here.
  claim if change is :change_profile(id, inner) and (old hall.sitters).has(id) {
    hall.sitters.get(id) is some(now) and match inner {
      :report(draft) => now.profile.all_reports().last() == draft.trial()
      :revise(draft, answers) if answers.pain != :painless => now.profile.unfinished()
        == Draft { ..draft, answers }
      :set_injury(joint, some(onset)) => now.profile.injuries.has(Injury { joint, onset })
      else => true
    }
  }

  claim if succeeds and change is :forget(id, _, successor) and id != successor {
    not hall.sitters.has(id) and not hall.held.has(id)
  }

  claim every id, _ in hall.sitters { (old hall.sitters).has(id) or change.may_add(id) }

  // No prop comes or goes unless someone changes the shelf.
  claim change is :set_thickness(_, _)
      | :set_sink(_, _)
      | :recount(_, _)
      | :set_count(_, _)
      | :reset_shelf
    or identical(hall.shelf, old hall.shelf)

  // Each control sets one number, so a tab that's behind can't undo what another has saved.
  claim change is :reset_shelf or every prop: Prop {
    (was, now) = ((old hall.shelf).stock(prop), hall.shelf.stock(prop))
    (now.count == was.count
        or (change is :recount(counted, _) | :set_count(counted, _) and counted == prop))
      and (now.thickness == was.thickness or now.sink == was.sink)
  }

  match change {
    :change_profile(id, inner) => hall.change_profile(id, inner)
    :start_again(id, seen) => hall.start_again(id, seen)
    :admit(id) => hall.admit(id)
    :open(id) => hall.open(id)
    :rename(id, typed) => hall.rename(id, typed)
    :forget(id, seen, successor) => hall.forget(id, seen, successor)
    :take_props(id, setup) => hall.take_props(id, setup)
    :put_back(id) => hall.put_back(id)
    :put_everything_back => hall.put_everything_back()
    :set_thickness(prop, thickness) => hall.resize(prop, thickness, hall.shelf.stock(prop).sink)
    :set_sink(prop, sink) => hall.resize(prop, hall.shelf.stock(prop).thickness, sink)
    :recount(prop, by) => hall.set_count(prop, hall.shelf.stock(prop).count + by)
    :set_count(prop, count) => hall.set_count(prop, count)
    :reset_shelf => hall.reset_shelf()
  }
}

// Whatever a sitter is offered can be built without taking anything from anyone else.
pub proof fn nobody_is_offered_what_others_hold(hall: Hall, id: SitterId, setup: Setup) {
  claim if hall.fitting_of(id) returns some(own) and own.is_safe(setup) {
    every prop: Prop {
      setup.needs(prop) + hall.held_by_others(id, prop) <= hall.shelf.stock(prop).count
    }
  }
}

// `apply` keeps a sitter's reports of pain until they're forgotten, and each keeps its setup out.
pub proof fn what_hurt_stays_out(hall: Hall, id: SitterId, hurt: Trial) {
  require hall.sitters.get(id) is some(sitter) and sitter.profile.all_reports().has(hurt)
  require hurt.answers.pain != :painless
  claim if hall.fitting_of(id) returns some(own) { not own.is_safe(hurt.setup) }
}
