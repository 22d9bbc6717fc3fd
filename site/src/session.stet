// This tab's sitter, and the commands that change the hall.
import page
import widgets/dialog
import ./changes { Change }
import ./figure { KneeLift, Shin, Thigh, fit }
import ./fitting { Fitting, Request }
import ./hall { Refusal, SitterId }
import ./hall_changes { HallChange }
import ./hall_store
import ./postures { Joint, Onset }
import ./props { Prop, Sink, Thickness }
import ./ranking
import ./setups { Setup }
import ./shortages
import ./steps
import ./tab_store
import ./trials { Answers, Draft }
import ./trying

pub live sitter_id = tab_store.tab.sitter
pub live sitter = hall_store.hall.sitters.get(@sitter_id)
pub live held = hall_store.hall.held_by(@sitter_id)

// No step is drawn once the sitter has been forgotten, so the blank fitting is never shown.
pub live current = hall_store.hall.fitting_of(@sitter_id) else Fitting()
pub live fitted = fit(@current.body, @current.listed())

pub live options = ranking.ranked(@current)

pub live shortage = if @current.unfinished() is none {
  shortages.shortage(hall_store.hall, @sitter_id)
} else {
  none
}

// This is the only way to write to the hall, as app.stet claims. It fails if the change is refused.
fn try_to_save(change: HallChange) {
  hall_store.read_again()
  before = copy trying.shown
  hall_store.save(change)
  trying.follow_own_change(change, before)
}

fn save(change: HallChange) {
  try_to_save(change) catch refusal { hall_store.tell(refusal) }
}

fn save_answer(change: Change) { save(:fit(@sitter_id, change)) }

pub fn set_thigh(thigh: Thigh) { save_answer(:set_thigh(thigh)) }

pub fn set_shin(shin: Shin) { save_answer(:set_shin(shin)) }

pub fn set_knee_lift(knee_lift: KneeLift) { save_answer(:set_knee_lift(knee_lift)) }

pub fn set_injury(joint: Joint, onset: Onset?) { save_answer(:set_injury(joint, onset)) }

pub fn revise(draft: Draft, answers: Answers) { save_answer(:revise(draft, answers)) }

pub fn report(draft: Draft) { save_answer(:report(draft)) }

pub fn request(wanted: Request) { save_answer(:request(wanted)) }

pub fn sit_on(setup: Setup) {
  request(:setup(setup))
  steps.go_to(:sit)
}

pub fn keep(setup: Setup) {
  save_answer(:keep(setup))
  steps.go_to(:seat)
}

pub action start_again() {
  skip if running

  id = copy @sitter_id
  name = copy (@sitter?.name else return)
  detail =
    "This clears their list of tries, their kept seat and anything that they’d asked to try next."
      + " They keep their measurements, injuries and props, and whatever hurt stays ruled out."
  if await dialog.confirm(
    "Start {name}’s fitting again?",
    detail: detail,
    accept: "Clear and start again",
    is_destructive: true,
  ) {
    hall_store.read_again()
    seen = hall_store.hall.fitting_of(id) else return hall_store.tell(:no_such_sitter)
    save(:start_again(id, seen))

    // The button that had the focus has gone with the list.
    Window.focus("advice")
  }
}

pub fn take_props(setup: Setup) { save(:take_props(@sitter_id, setup)) }

pub fn put_back(id: SitterId) { save(:put_back(id)) }

pub action put_everything_back() {
  skip if running

  detail = "Nobody will hold any props. Everyone keeps their answers and their card."
  if await dialog.confirm(
    "Put everything back on the shelf?",
    detail: detail,
    accept: "Put it all back",
  ) {
    save(:put_everything_back)
  }
}

pub fn set_thickness(prop: Prop, thickness: Thickness) { save(:set_thickness(prop, thickness)) }

pub fn set_sink(prop: Prop, sink: Sink) { save(:set_sink(prop, sink)) }

pub fn recount(prop: Prop, by: Int) { save(:recount(prop, by)) }

pub fn set_count(prop: Prop, typed: Str) {
  count = typed.trim().to_int() else return hall_store.tell(:not_a_count)
  save(:set_count(prop, count))
}

pub action reset_shelf() {
  skip if running

  detail = "The counts and sizes that were entered here will be lost. No count goes below the number in use."
  if await dialog.confirm(
    "Go back to the usual shelf?",
    detail: detail,
    accept: "Reset the shelf",
  ) {
    save(:reset_shelf)
  }
}

fn switch_to(id: SitterId, change: HallChange) {
  try_to_save(change) catch refusal { return hall_store.tell(refusal) }
  tab_store.choose(id)
  steps.go_to(:legs)
}

pub fn add_sitter() {
  id = page.uuid()
  switch_to(id, :admit(id))
}

pub fn open(id: SitterId) { switch_to(id, :open(id)) }

pub fn rename(id: SitterId, typed: Str) -> Refusal? {
  try_to_save(:rename(id, typed)) catch refusal { return refusal }
  none
}

pub action forget(id: SitterId, name: Text) {
  skip if running

  detail = "This erases their measurements, their injuries and every report of pain, and frees their props."
  if await dialog.confirm(
    "Forget {name}?",
    detail: detail,
    accept: "Forget them",
    is_destructive: true,
  ) {
    hall_store.read_again()
    seen = hall_store.hall.fitting_of(id) else return
    successor = page.uuid()
    save(:forget(id, seen, successor))

    // Admitting them keeps the fresh sitter even if the forgetting has to wait, and is then
    // refused.
    if hall_store.hall.sitters.has(successor) { switch_to(successor, :admit(successor)) }
  }
}
