// Keeps what this tab remembers for itself, through a reload, Back or a crash.
import json
import ./hall { SitterId }
import ./hall_store
import ./shown { Shown }
import ./tabs { Tab }

// This holds a whole Tab, but is named for the sitter's id, which is all that earlier versions
// kept. Under another key, a tab that was already open would lose its sitter at its next reload.
const tab_key = "sitter"

// What was under that key when this page last looked.
var tab_text = Storage.get(:tab, tab_key)
pub var tab = stored_tab() else Tab(hall_store.hall, Clock.now())

fn stored_tab() -> Tab? { tabs.read(try Storage.get(:tab, tab_key)) }

// If the browser refuses a new sitter here, a reload shows the one who was last opened.
pub task remember_tab {
  restart on @tab

  if not Storage.set(:tab, tab_key, json.encode(@tab)) and stored_tab()?.sitter != @tab.sitter {
    _ = Storage.set(:tab, tab_key, none)
  }

  @tab_text = Storage.get(:tab, tab_key)
}

// A tab misses what's saved while it's frozen, or in the back/forward cache. That includes what a
// later load of this very tab has remembered.
task catch_up {
  loop {
    await Window.wait_for(["visibilitychange", "pageshow"])
    read_again()
    hall_store.read_again()
  }
}

fn read_again() {
  if Storage.get(:tab, tab_key) != @tab_text and stored_tab() is some(later) { @tab = later }
}

// Follows a hall that a crash had taken, and lets go of sitters who have been forgotten.
pub fn follow_hall() {
  read_again()
  @tab.recover(hall_store.last_saved, Clock.now())
  @tab.drop_forgotten(hall_store.hall)
}

pub fn choose(id: SitterId) { @tab.choose(id) }

pub fn set_shown(shown: Shown?) { @tab.set_shown(shown) }
