// What one tab remembers for itself, which outlasts a reload.
import json { Json }
import ./hall { Hall, SitterId }
import ./shown { Shown }

// When a tab opened, and when the hall that it took its sitter from was saved.
data Arrival is Json { opened_at: Moment, found: Moment? }

// There's an `arrival` until someone in the tab chooses a sitter.
pub type Tab {
  pub readonly sitter: SitterId,
  arrival: Arrival? = none,
  unanswered: Map<SitterId, Shown> = Map(),
}

pub Tab is Json { is_saved = true }

pub fn Tab.new(hall: Hall, now: Moment) -> Tab {
  claim hall.sitters.get(result.sitter) is some(own)
    and every _, other in hall.sitters { other.turn <= own.turn }

  Tab { sitter: hall.last_opened(), arrival: Arrival { opened_at: now, found: hall.saved_at } }
}

// Earlier versions of the page kept just the sitter's id.
pub fn read(text: Str) -> Tab? {
  if text.starts_with("\{") { json.try_decode<Tab>(text) } else { Tab { sitter: text } }
}

pub fn Tab.choose(edit self, id: SitterId) {
  claim identical(self, Tab { ..old self, sitter: id, arrival: none })

  @sitter = id
  @arrival = none
}

// What a crash took comes back a moment after the page opens, just as another tab's change would.
// But it was saved before this tab opened, and so is the hall that the tab should have begun with.
pub fn Tab.recover(edit self, hall: Hall, now: Moment) {
  // A tab never leaves a sitter who was chosen there. Nor does it follow a hall that was saved
  // since it opened, or this very instant, or that's no newer than the one that it began with.
  claim identical(self, old self)
    or (old @arrival is some(arrival)
      and hall.saved_at is some(saved_at)
      and saved_at < arrival.opened_at
      and saved_at < now
      and if arrival.found is some(found) { found < saved_at })

  arrival = copy (@arrival else return)
  saved_at = hall.saved_at else return
  if arrival.found is some(found) and saved_at <= found { return }
  if saved_at < arrival.opened_at <= now { self = Tab(hall, arrival.opened_at) }
}

// The setup that this tab's sitter has been shown here, and hasn't answered for.
pub fn Tab.shown(self) -> Shown? { @unanswered.get(@sitter) }

pub fn Tab.set_shown(edit self, shown: Shown?) {
  claim @sitter == old @sitter and @shown() == shown
  claim every id: SitterId {
    id == @sitter or @unanswered.get(id) == (old @unanswered).get(id)
  }

  if shown is some(setup) {
    @unanswered[@sitter] = setup
  } else {
    _ = @unanswered.swap_remove(@sitter)
  }
}

// What someone was shown could tell of an injury, so it goes when they do.
pub fn Tab.drop_forgotten(edit self, hall: Hall) {
  claim @sitter == old @sitter
  claim every id: SitterId {
    @unanswered.get(id) == if hall.sitters.has(id) { (old @unanswered).get(id) } else { none }
  }

  @unanswered.retain((id, _) => hall.sitters.has(id))
}
