// What this tab remembers, and the commands that change the hall.
import json
import page
import widgets/dialog
import ./advice
import ./changes { Change }
import ./figure { KneeLift, Shin, Thigh, fit }
import ./fitting { Fitting, Request }
import ./hall { Refusal, SitterId }
import ./hall_changes { HallChange }
import ./hall_store
import ./postures { Joint, Onset }
import ./prompts
import ./props { Prop, Sink, Thickness }
import ./ranking
import ./setups { Setup }
import ./shortages
import ./shown { Shown }
import ./steps
import ./tabs { Tab }
import ./trials { Answers, Draft }

const tab_key = "sitter"

// What was under that key when this page last looked.
var tab_text = Storage.get(:tab, tab_key)
var this_tab = stored_tab() else Tab(hall_store.hall, Clock.now())

pub live sitter_id = @this_tab.sitter
pub live sitter = hall_store.hall.sitters.get(@sitter_id)
pub live held = hall_store.hall.held_by(@sitter_id)

// No step is drawn once the sitter has been forgotten, so the blank fitting is never shown.
pub live current = hall_store.hall.fitting_of(@sitter_id) else Fitting()
pub live fitted = fit(@current.body, @current.listed())

live advised = advice.suggest(@current)
live offered = if @advised?.reason == :comfortable { none } else { @advised?.setup }

// The setup that this tab has shown the sitter and has had no answer for, as things now stand.
live shown = @this_tab.shown()?.updated(@current, @offered)

pub live prompt = prompts.prompt(@current, @shown, @advised)

pub live options = ranking.ranked(@current)

pub live shortage = if @current.unfinished() is none {
  shortages.shortage(hall_store.hall, @sitter_id)
} else {
  none
}

fn stored_tab() -> Tab? { tabs.read(try Storage.get(:tab, tab_key)) }

// If the browser refuses a new sitter here, a reload shows the one who was last opened.
task remember_tab {
  restart on @this_tab

  if not Storage.set(:tab, tab_key, json.encode(@this_tab)) and stored_tab()?.sitter != @sitter_id {
    _ = Storage.set(:tab, tab_key, none)
  }

  @tab_text = Storage.get(:tab, tab_key)
}

// A tab misses what's saved while it's frozen, or in the back/forward cache. That includes what a
// later load of this very tab has remembered.
task catch_up {
  loop {
    await Window.wait_for(["visibilitychange", "pageshow"])
    read_tab_again()
    hall_store.read_again()
  }
}

// Keeps what the tab remembers in step with the hall, and with what's on screen.
task follow_hall {
  restart on hall_store.hall, @this_tab, steps.current

  read_tab_again()
  @this_tab.recover(hall_store.last_saved, Clock.now())
  @this_tab.drop_forgotten(hall_store.hall)
  update_shown()
  if steps.current == :sit and @sitter is not none { note_what_is_shown() }
}

fn update_shown(is_own_edit: Bool = false) {
  if @this_tab.shown() is some(shown) {
    @this_tab.set_shown(shown.updated(@current, @offered, is_own_edit))
  }
}

fn note_what_is_shown() {
  noted = Shown(@prompt?.draft else return, @current)
  if @shown is none and noted.is_offered(@current, @offered) { @this_tab.set_shown(noted) }
}

pub fn say_whether_sat(has_sat: Bool) {
  if @prompt?.is_displaced() == true and @shown is some(shown) {
    @this_tab.set_shown(if has_sat { Shown { ..shown, stage: :sat_on } } else { none })
  }
}

fn read_tab_again() {
  if Storage.get(:tab, tab_key) != @tab_text and stored_tab() is some(later) { @this_tab = later }
}

// This is the only way to write to the hall, as app.stet claims. It fails if the change is refused.
fn try_to_save(change: HallChange) {
  hall_store.read_again()

  // What others have done is taken in first, so that it can't pass for this sitter's own edit.
  update_shown()
  hall_store.save(change)
  update_shown(is_own_edit: change.edits_shelf())
}

fn save(change: HallChange) {
  try_to_save(change) catch refusal { hall_store.tell(refusal) }
}

fn save_answer(change: Change) { save(:fit(@sitter_id, change)) }

pub fn set_thigh(thigh: Thigh) { save_answer(:set_thigh(thigh)) }

pub fn set_shin(shin: Shin) { save_answer(:set_shin(shin)) }

pub fn set_knee_lift(knee_lift: KneeLift) { save_answer(:set_knee_lift(knee_lift)) }

pub fn set_injury(joint: Joint, onset: Onset?) { save_answer(:set_injury(joint, onset)) }

pub fn revise(draft: Draft, answers: Answers) { save_answer(:revise(draft, answers)) }

pub fn report(draft: Draft) { save_answer(:report(draft)) }

pub fn request(wanted: Request) { save_answer(:request(wanted)) }

pub fn sit_on(setup: Setup) {
  request(:setup(setup))
  steps.go_to(:sit)
}

pub fn keep(setup: Setup) {
  save_answer(:keep(setup))
  steps.go_to(:seat)
}

pub action start_again() {
  skip if running

  id = copy @sitter_id
  name = copy (@sitter?.name else return)
  detail =
    "This clears their list of tries, their kept seat and anything that they’d asked to try next."
      + " They keep their measurements, injuries and props, and whatever hurt stays ruled out."
  if await dialog.confirm(
    "Start {name}’s fitting again?",
    detail: detail,
    accept: "Clear and start again",
    is_destructive: true,
  ) {
    hall_store.read_again()
    seen = hall_store.hall.fitting_of(id) else return hall_store.tell(:no_such_sitter)
    save(:start_again(id, seen))

    // The button that had the focus has gone with the list.
    Window.focus("advice")
  }
}

pub fn take_props(setup: Setup) { save(:take_props(@sitter_id, setup)) }

pub fn put_back(id: SitterId) { save(:put_back(id)) }

pub action put_everything_back() {
  skip if running

  detail = "Nobody will hold any props. Everyone keeps their answers and their card."
  if await dialog.confirm(
    "Put everything back on the shelf?",
    detail: detail,
    accept: "Put it all back",
  ) {
    save(:put_everything_back)
  }
}

pub fn set_thickness(prop: Prop, thickness: Thickness) { save(:set_thickness(prop, thickness)) }

pub fn set_sink(prop: Prop, sink: Sink) { save(:set_sink(prop, sink)) }

pub fn recount(prop: Prop, by: Int) { save(:recount(prop, by)) }

pub fn set_count(prop: Prop, typed: Str) {
  count = typed.trim().to_int() else return hall_store.tell(:not_a_count)
  save(:set_count(prop, count))
}

pub action reset_shelf() {
  skip if running

  detail = "The counts and sizes that were entered here will be lost. No count goes below the number in use."
  if await dialog.confirm(
    "Go back to the usual shelf?",
    detail: detail,
    accept: "Reset the shelf",
  ) {
    save(:reset_shelf)
  }
}

fn switch_to(id: SitterId, change: HallChange) {
  try_to_save(change) catch refusal { return hall_store.tell(refusal) }
  @this_tab.choose(id)
  steps.go_to(:legs)
}

pub fn add_sitter() {
  id = page.uuid()
  switch_to(id, :admit(id))
}

pub fn open(id: SitterId) { switch_to(id, :open(id)) }

pub fn rename(id: SitterId, typed: Str) -> Refusal? {
  try_to_save(:rename(id, typed)) catch refusal { return refusal }
  none
}

pub action forget(id: SitterId, name: Text) {
  skip if running

  detail = "This erases their measurements, their injuries and every report of pain, and frees their props."
  if await dialog.confirm(
    "Forget {name}?",
    detail: detail,
    accept: "Forget them",
    is_destructive: true,
  ) {
    hall_store.read_again()
    seen = hall_store.hall.fitting_of(id) else return
    successor = page.uuid()
    save(:forget(id, seen, successor))

    // Admitting them keeps the fresh sitter even if the forgetting has to wait, and is then
    // refused.
    if hall_store.hall.sitters.has(successor) { switch_to(successor, :admit(successor)) }
  }
}
