// The sitter's fitting, which is saved in the browser and shared by its tabs.
import page
import storage
import widgets/dialog
import ./advice
import ./backlog { Backlog }
import ./changes { Change }
import ./figure { KneeLift, Shin, Thigh, fit }
import ./fitting { Fitting, Request }
import ./postures { Joint, Onset }
import ./props { Prop, Sink, Thickness }
import ./ranking
import ./setups { Setup }
import ./steps
import ./trials { Answers, Draft }

const storage_key = "fitting"

// The area `:unsent` outlasts a crash. A slot that has failed to save stops hearing other tabs, so
// the one that's read never saves.
live reader = storage.slot(storage_key, Fitting(), area: :unsent)
live writer = storage.slot(storage_key, Fitting(), area: :unsent, shows_notice: false)

// Earlier versions of the page saved here.
live earlier = storage.slot(storage_key, Fitting(), area: :local)
live newest = @reader.found else @earlier.value
var pending = Backlog()

pub live current = @pending.applied_to(@newest)
pub live fitted = fit(@current.body, @current.trials)
pub live unfinished = @current.unfinished()
pub live suggestion = if @unfinished is none { advice.suggest(@current) } else { none }
pub live options = ranking.ranked(@current)
pub live is_unreadable = @reader.is_unreadable or (@reader.found is none and @earlier.is_unreadable)
pub live has_save_failed = not @pending.is_empty()

// A tab misses what's saved while it's frozen, or in the back/forward cache.
task catch_up {
  loop {
    await Window.wait_for(["visibilitychange", "pageshow"])
    @reader.read_again()
  }
}

// This and `forget_sitter` are the only ways to write to the browser's storage, as app.stet claims.
fn save(change: Change) {
  @pending.add(change)
  write_pending()
}

fn forget_sitter() {
  @reader.read_again()
  @pending.forget_sitter(@newest)
  write_pending()
}

fn write_pending() {
  @reader.read_again()
  fitting = @current
  is_new_sitter = @pending.forgotten is not none

  // Given the value that it has already, a slot would leave unreadable text where it is.
  if is_new_sitter and @reader.is_unreadable { _ = Storage.set(:unsent, storage_key, none) }
  @writer.set(fitting)
  if @writer.has_failed { return }
  if is_new_sitter { erase_copies() }
  @pending = Backlog()
  @reader.read_again()
}

// Besides an earlier version's fitting, there may be text that a slot couldn't read and set aside.
fn erase_copies() {
  _ = Storage.set(:local, storage_key, none)
  for area in [page.StorageArea.local, :unsent] {
    for suffix in ["unread", "replaced"] { _ = Storage.set(area, "{storage_key}.{suffix}", none) }
  }
}

pub fn set_thigh(thigh: Thigh) { save(:set_thigh(thigh)) }

pub fn set_shin(shin: Shin) { save(:set_shin(shin)) }

pub fn set_knee_lift(knee_lift: KneeLift) { save(:set_knee_lift(knee_lift)) }

pub fn set_injury(joint: Joint, onset: Onset?) { save(:set_injury(joint, onset)) }

pub fn revise(draft: Draft, answers: Answers) { save(:revise(draft, answers)) }

pub fn report(draft: Draft) { save(:report(draft)) }

pub fn request(wanted: Request) { save(:request(wanted)) }

pub fn sit_on(setup: Setup) {
  request(:setup(setup))
  steps.go_to(:sit)
}

pub fn keep(setup: Setup) {
  save(:keep(setup))
  steps.go_to(:seat)
}

pub fn set_thickness(prop: Prop, thickness: Thickness) { save(:set_thickness(prop, thickness)) }

pub fn set_sink(prop: Prop, sink: Sink) { save(:set_sink(prop, sink)) }

pub fn recount(prop: Prop, by: Int) { save(:recount(prop, by)) }

pub action reset_shelf() {
  skip if running

  detail = "The counts and sizes that were entered here will be lost."
  if await dialog.confirm(
    "Go back to the usual shelf?",
    detail: detail,
    accept: "Reset the shelf",
  ) {
    save(:reset_shelf)
  }
}

pub action start_over() {
  skip if running

  detail = "This forgets the measurements, the injuries and every report of pain. The shelf stays as it is."
  if await dialog.confirm(
    "Fit someone else?",
    detail: detail,
    accept: "Start afresh",
    is_destructive: true,
  ) {
    forget_sitter()
    steps.go_to(:legs)
  }
}
