// The hall, which is saved in the browser and shared by its tabs.
import page
import storage
import widgets/toasts
import ./backlog { Backlog }
import ./earlier_versions
import ./hall { Hall, Refusal, SitterId }
import ./hall_changes { HallChange }
import ./hall_wording
import ./profile { Profile }

const hall_key = "hall"

// The area `:unsent` outlasts a crash. A slot that has failed to save stops hearing other tabs, so
// the one that's read never saves.
live reader = storage.slot(hall_key, Hall(), area: :unsent, on.outside_change: drop_refused())
live writer = storage.slot(hall_key, Hall(), area: :unsent, shows_notice: false)

pub live last_saved = @reader.found else Hall(earlier_versions.fitting)
var pending = Backlog()

// The hall as this tab shows it, with any changes that it hasn't been able to save.
pub live hall = @pending.applied_to(@last_saved)

pub live is_unreadable =
  @reader.is_unreadable or (@reader.found is none and earlier_versions.is_unreadable)

pub live has_save_failed = not @pending.is_empty()

// Takes in whatever other tabs have saved, whether or not this one has heard of it.
pub fn read_again() {
  @reader.read_again()
  if @reader.found is none { earlier_versions.read_again() }
  drop_refused()
}

// A sitter's profile at this instant, for a change that's to erase only what's been confirmed.
pub fn latest_profile(id: SitterId) -> Profile? {
  read_again()
  @hall.sitters.get(id)?.profile
}

fn drop_refused() {
  if @pending.is_empty() { return }
  for refusal in @pending.drop_refused(@last_saved) { show_refusal(refusal) }
}

pub fn show_refusal(refusal: Refusal) {
  toasts.show(hall_wording.why_refused(refusal, @hall.shelf), kind: :error, duration: 15s)
}

// Saves the hall with this change, or else keeps the change for the next save. It fails if the
// change is refused. Call `read_again` first, or it may write over another tab's save.
pub fn save(change: HallChange) {
  var changed = copy @hall
  hall_changes.apply(change, edit changed)
  @pending.add(change)
  changed.stamp(Clock.now())
  @writer.set(changed)
  if not @writer.has_failed { clear_backlog() }
}

// A "Forget" that's still waiting may yet be dropped, so it erases nothing until it's been saved.
fn clear_backlog() {
  if @pending.changes.any(it => it is :forget(_, _, _)) { erase_copies() }
  @pending = Backlog()
  @reader.read_again()
}

// Besides an earlier version's fitting, there may be text that a slot couldn't read and set aside.
fn erase_copies() {
  for area in [page.StorageArea.local, :unsent] {
    _ = Storage.set(area, earlier_versions.key, none)
    for key in [hall_key, earlier_versions.key] {
      for suffix in ["unread", "replaced"] { _ = Storage.set(area, "{key}.{suffix}", none) }
    }
  }
}
