// Everything that the page can do to the hall. The page saves through `apply` alone, so its claims
// cover every handler, including one that's added later.
import ./changes { Change }
import ./fitting { Fitting }
import ./hall { Hall, SitterId }
import ./props { Prop, Sink, Thickness }
import ./setups { Setup }

pub type HallChange =
  | fit(SitterId, Change)
  | admit(SitterId)
  | open(SitterId)
  | rename(SitterId, Text)
  | forget(SitterId, seen: Fitting, successor: SitterId)
  | take_props(SitterId, Setup)
  | put_back(SitterId)
  | put_everything_back
  | set_thickness(Prop, Thickness)
  | set_sink(Prop, Sink)
  | recount(Prop, by: Int)
  | set_count(Prop, Int)
  | reset_shelf

pub spec fn HallChange.answer_from(self, id: SitterId) -> Change? {
  if self is :fit(who, answer) and who == id { answer } else { none }
}

// The fitting that was there when it was confirmed that this sitter should be forgotten.
pub spec fn HallChange.forgets(self, id: SitterId) -> Fitting? {
  if self is :forget(who, seen, _) and who == id { seen } else { none }
}

pub spec fn HallChange.may_add(self, id: SitterId) -> Bool {
  self is :admit(who) | :forget(_, _, who) and who == id
}

// This fails with a `Refusal` if the change can't be made.
pub fn apply(change: HallChange, edit hall: Hall) {
  // No prop comes or goes unless someone changes the shelf.
  claim change is :set_thickness(_, _)
      | :set_sink(_, _)
      | :recount(_, _)
      | :set_count(_, _)
      | :reset_shelf
    or identical(hall.shelf, old hall.shelf)

  // Each control sets one number, so a tab that's behind can't undo what another has saved.
  claim change is :reset_shelf or every prop: Prop {
    (was, now) = ((old hall.shelf).stock(prop), hall.shelf.stock(prop))
    (now.count == was.count
        or (change is :recount(counted, _) | :set_count(counted, _) and counted == prop))
      and (now.thickness == was.thickness or now.sink == was.sink)
  }

  match change {
    :fit(id, answer) => hall.fit(id, answer)
    :admit(id) => hall.admit(id)
    :open(id) => hall.open(id)
    :rename(id, typed) => hall.rename(id, typed)
    :forget(id, seen, successor) => hall.forget(id, seen, successor)
    :take_props(id, setup) => hall.take_props(id, setup)
    :put_back(id) => hall.put_back(id)
    :put_everything_back => hall.put_everything_back()
    :set_thickness(prop, thickness) => hall.resize(prop, thickness, hall.shelf.stock(prop).sink)
    :set_sink(prop, sink) => hall.resize(prop, hall.shelf.stock(prop).thickness, sink)
    :recount(prop, by) => hall.set_count(prop, hall.shelf.stock(prop).count + by)
    :set_count(prop, count) => hall.set_count(prop, count)
    :reset_shelf => hall.reset_shelf()
  }
}
