// What this tab's sitter is trying. It notes each setup that "Try it" shows, and follows that setup
// until it's been answered for.
import ./advice
import ./hall_changes { HallChange }
import ./hall_store
import ./prompts
import ./session
import ./shown { Shown }
import ./steps
import ./tab_store

live suggestion = advice.suggest(session.fitting)

// A setup that's been found comfortable awaits no answer.
live offered = if @suggestion?.reason == :comfortable { none } else { @suggestion?.setup }

// The setup that this tab has shown the sitter and has had no answer for, as things now stand.
pub live shown = tab_store.tab.shown()?.updated(session.fitting, @offered)

pub live prompt = prompts.prompt(session.fitting, @shown, @suggestion)

task keep_up {
  restart on hall_store.hall, tab_store.tab, steps.current

  // This may change the tab's sitter, so it comes before anything is noted for them.
  tab_store.follow_hall()
  tab_store.set_shown(@shown)
  if steps.current == :sit and session.sitter is not none and @shown is none { note_prompt() }
}

fn note_prompt() {
  noted = Shown(@prompt?.draft else return, session.fitting.profile)
  if noted.is_offered(session.fitting, @offered) { tab_store.set_shown(noted) }
}

// `before` is what `shown` was just before this tab made the change. It has taken in what others
// had done by then, so none of that can pass for the sitter's own edit.
pub fn follow_own_change(change: HallChange, before: Shown?) {
  tab_store.set_shown(before?.updated(session.fitting, @offered, is_own_edit: change.edits_shelf()))
}

pub fn say_whether_sat(has_sat: Bool) {
  if @prompt?.is_displaced() == true and @shown is some(shown) {
    tab_store.set_shown(if has_sat { Shown { ..shown, stage: :sat_on } } else { none })
  }
}
