// What the page does while the browser can't save. What then becomes of props, new sitters or
// "Start again" is tested with those features.
import random
import test_tabs { BrowserTab, css, open_tab, role }
import ./helpers { answer, forget_the_only_sitter, send, tries, try_it }

with test_tabs

test "pain still counts when the browser can't save it, and the sitter is told" {
  tab = open_tab("/?step=sit")
  expect tab.count(role(:alert)) == 0
  tab.set_storage_full(true)
  answer(tab, ["Sharp pain", "Knee"])
  answer(tab, ["It slumps"])
  expect tab.count(css(".entry")) == 2 and tab.count(css(".too-far")) == 4
  expect tab.has_text(role(:alert), "couldn’t save your answers")
}

// This tab has reported sharp knee pain while storage was full, and now there's room again.
fn with_unsaved_pain() -> BrowserTab {
  tab = open_tab("/?step=sit")
  tab.set_storage_full(true)
  answer(tab, ["Sharp pain", "Knee"])
  tab.set_storage_full(false)
  tab
}

test "pain that couldn't be saved is saved with the next answer" {
  tab = with_unsaved_pain()
  answer(tab, ["It slumps"])
  expect tab.count(role(:alert)) == 0
  tab.reload()
  expect tab.count(css(".entry")) == 2 and tab.count(css(".too-far")) == 4
}

test "another tab's save takes away neither unsaved pain nor the warning about it" {
  tab = with_unsaved_pain()
  open_tab("/?step=shelf").click("One fewer Rolled towel")
  expect tab.count(css(".entry")) == 1 and tab.count(css(".too-far")) == 4
  expect tab.has_text(role(:alert), "couldn’t save your answers")
  answer(tab, ["It slumps"])
  expect tab.count(css(".entry")) == 2 and tab.count(css(".too-far")) == 4
  expect tab.count(role(:alert)) == 0
}

// The first tab's slump couldn't be saved. Then there was room for the second tab's sharp pain.
fn tabs_that_parted() -> (BrowserTab, BrowserTab) {
  (first, second) = (open_tab("/?step=sit"), open_tab("/?step=sit"))
  first.set_storage_full(true)
  answer(first, ["It slumps"])
  first.set_storage_full(false)
  answer(second, ["Sharp pain", "Knee"])
  (first, second)
}

test "a tab that failed to save still hears of pain from another" {
  (first, _) = tabs_that_parted()
  expect first.texts(css(".too-far")) == ["150°", "150°", "150°", "150°"]
  expect try_it(first, [:heading]) == ["Sit on a chair"]
}

test "a tab that failed to save keeps both tabs' reports with its next answer" {
  (first, second) = tabs_that_parted()
  answer(first, ["An ache"])
  first.reload()
  expect tries(first, [:verdict]) == ["An ache", "Back slumped", "Sharp pain in the knee"]
  expect tries(second, [:verdict]) == tries(first, [:verdict])
}

test "a tab that failed to save can still forget the last sitter for good" {
  (first, _) = tabs_that_parted()
  forget_the_only_sitter(first)
  first.reload()
  expect tries(first, [:verdict]) == []
}

type Which = first | second
type Complaint = slump | numbness | ache
type Mishap = report(Which, Complaint) | fill_storage | make_room | reload(Which)

table Complaint.choice(self) -> (Str, Str) {
  :slump    => ("It slumps", "Back slumped")
  :numbness => ("One is numb", "A foot went numb")
  :ache     => ("An ache", "An ache")
}

// A report takes half a second here, which is too long for the 200 runs that parameters would get.
fn draw_mishaps(seed: Int) -> List<Mishap> {
  var rng = random.new(u64(seed)), mishaps = List<Mishap>()
  for _ in 0..12 {
    which = Which.all[rng.below(2)]
    mishaps.push(match rng.below(8) {
      0 => :reload(which)
      1 => :fill_storage
      2 | 3 => :make_room
      else => :report(which, Complaint.all[rng.below(3)])
    })
  }

  mishaps
}

test "each tab has all that's saved and all that it was told, and warns just if those differ" {
  set_time_limit(120s)
  mishaps = draw_mishaps(each(0..8))
  tabs = [open_tab("/?step=sit"), open_tab("/?step=sit")]
  var saved = List<Text>(), unsaved = [List<Text>(), List<Text>()], is_full = true
  for tab in tabs { tab.set_storage_full(is_full) }
  for mishap in mishaps {
    match mishap {
      :report(which, complaint) => {
        (choice, verdict) = complaint.choice()
        answer(tabs[Int(which)], [choice])
        unsaved[Int(which)].push(verdict)
        if not is_full { saved.append(replace(edit unsaved[Int(which)], [])) }
      }
      :fill_storage | :make_room => {
        is_full = mishap == :fill_storage
        for tab in tabs { tab.set_storage_full(is_full) }
      }
      :reload(which) => {
        tabs[Int(which)].reload()
        unsaved[Int(which)] = []
      }
    }

    for at, tab in tabs {
      expect tries(tab, [:verdict]) == (saved + unsaved[at]).reversed()
      expect tab.count(role(:alert), showing: "couldn’t save") == Int(not unsaved[at].is_empty())
    }
  }
}

test "the only sitter can be forgotten even while nothing can be saved" {
  tab = open_tab("/?step=sit")
  answer(tab, ["Sharp pain", "Knee"])
  tab.set_storage_full(true)
  forget_the_only_sitter(tab)
  expect tries(tab, [:verdict]) == [] and tab.has_text(role(:alert), "couldn’t save")
  tab.set_storage_full(false)
  answer(tab, ["An ache"])
  tab.reload()
  expect tries(tab, [:verdict]) == ["An ache"]
}

test "a change that leaves the fitting as it was still saves what was waiting" {
  tab = open_tab("/")
  if each(false, true) { tab.store(:unsent, each("hall", "fitting"), "damaged") }
  tab.set_storage_full(true)
  tab.type("Knee injury", "Hurts fully folded")
  tab.set_storage_full(false)
  tab.fire_event("Thigh", "input")
  expect tab.count(role(:alert)) == 0
  tab.reload()
  expect tab.value("Knee injury") == "deep"
}

test "a failed save is reported even while the saved fitting can't be read" {
  tab = open_tab("/?step=sit")
  tab.store(:unsent, each("hall", "fitting"), "damaged")
  tab.reload()
  tab.set_storage_full(true)
  answer(tab, ["An ache"])
  expect tab.has_text(role(:alert), "couldn’t be read")
  expect tab.has_text(role(:alert), "couldn’t save")
}

test "pain that's ticked in two tabs while one can't save is sent for both setups" {
  (first, second) = (open_tab("/?step=sit"), open_tab("/?step=sit"))
  first.set_storage_full(true)
  for choice in ["Sharp pain", "Ankle"] { first.click(choice) }
  expect first.has_text(role(:alert), "couldn’t save")
  first.set_storage_full(false)
  for choice in ["Try On a chair", "An ache"] { second.click(choice) }
  for _ in 0..2 { first.click(send) }
  expect tries(second) == ["2. On a chair, 45 cm", "1. Burmese, 13.5 cm"]
  expect tries(second, [:verdict]) == ["An ache", "Sharp pain in the ankle"]
}
