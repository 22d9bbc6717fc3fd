// The sitter's fitting, which is saved in the browser and shared by its tabs.
import storage
import widgets/dialog
import ./advice
import ./changes { Change }
import ./figure { KneeLift, Shin, Thigh, fit }
import ./fitting { Fitting, Request }
import ./postures { Joint, Onset }
import ./props { Prop, Sink, Thickness }
import ./ranking
import ./setups { Setup }
import ./steps
import ./trials { Answers }

live store = storage.slot("fitting", Fitting(), shows_notice: false)

pub live current = @store.value
pub live fitted = fit(@current.body, @current.trials)
pub live suggestion = advice.suggest(@current)
pub live options = ranking.ranked(@current)
pub live is_unreadable = @store.is_unreadable
pub live has_save_failed = @store.has_failed

// This and `forget_sitter` are the only ways to write to the browser's storage, as app.stet claims.
fn save(change: Change) { @store.change(it => changes.apply(change, edit it)) }

// The shelf belongs to the hall, so it stays for the next person.
fn forget_sitter() { @store.change(it => it = Fitting(shelf: it.shelf)) }

pub fn set_thigh(thigh: Thigh) { save(:set_thigh(thigh)) }

pub fn set_shin(shin: Shin) { save(:set_shin(shin)) }

pub fn set_knee_lift(knee_lift: KneeLift) { save(:set_knee_lift(knee_lift)) }

pub fn set_injury(joint: Joint, onset: Onset?) { save(:set_injury(joint, onset)) }

pub fn report(setup: Setup, answers: Answers) { save(:report(setup, answers)) }

pub fn request(wanted: Request) { save(:request(wanted)) }

pub fn sit_on(setup: Setup) {
  request(:setup(setup))
  steps.go_to(:sit)
}

pub fn keep(setup: Setup) {
  save(:keep(setup))
  steps.go_to(:seat)
}

pub fn set_thickness(prop: Prop, thickness: Thickness) { save(:set_thickness(prop, thickness)) }

pub fn set_sink(prop: Prop, sink: Sink) { save(:set_sink(prop, sink)) }

pub fn recount(prop: Prop, by: Int) { save(:recount(prop, by)) }

pub action reset_shelf() {
  skip if running

  detail = "The counts and sizes that were entered here will be lost."
  if await dialog.confirm(
    "Go back to the usual shelf?",
    detail: detail,
    accept: "Reset the shelf",
  ) {
    save(:reset_shelf)
  }
}

pub action start_over() {
  skip if running

  detail = "This forgets the measurements, the injuries and every report of pain. The shelf stays as it is."
  if await dialog.confirm(
    "Fit someone else?",
    detail: detail,
    accept: "Start afresh",
    is_destructive: true,
  ) {
    forget_sitter()
    steps.go_to(:legs)
  }
}
