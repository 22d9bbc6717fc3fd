// How a control changes the hall. One that has to ask first keeps its question beside its view.
import ./hall { SitterId }
import ./hall_changes { HallChange }
import ./hall_store
import ./profile_changes { ProfileChange }
import ./session
import ./setups { Setup }
import ./steps
import ./tab_store
import ./trying

// This is the only way to write to the hall, as app.stet claims. It fails with a `Refusal`.
pub fn try_to_save(change: HallChange) {
  hall_store.read_again()
  before = copy trying.shown
  hall_store.save(change)
  trying.follow_own_change(change, before)
}

pub fn save(change: HallChange) {
  try_to_save(change) catch refusal { hall_store.show_refusal(refusal) }
}

pub fn change_profile(change: ProfileChange) { save(:change_profile(session.sitter_id, change)) }

pub fn sit_on(setup: Setup) {
  change_profile(:request(:setup(setup)))
  steps.go_to(:sit)
}

pub fn keep(setup: Setup) {
  change_profile(:keep(setup))
  steps.go_to(:seat)
}

// Opens a sitter, who is added first if they aren't in the hall.
pub fn admit(id: SitterId) { switch_to(id, :admit(id)) }

pub fn open(id: SitterId) { switch_to(id, :open(id)) }

fn switch_to(id: SitterId, change: HallChange) {
  try_to_save(change) catch refusal { return hall_store.show_refusal(refusal) }
  tab_store.choose(id)
  steps.go_to(:legs)
}
