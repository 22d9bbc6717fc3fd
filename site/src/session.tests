import json
import random
import test_tabs { BrowserTab, TabStorageArea, css, open_tab, role }
import ./hall { first_id }
import ./helpers {
  answer, forget, go_to, on_cushion, open_sitter, save_hall, saved_hall, send, sharp_in, shelf_of,
  sit, tries, try_it,
}

with test_tabs

// Where the hall is saved, and where earlier versions saved a fitting.
const places: List<(TabStorageArea, Text)> = [
  (:unsent, "hall"), (:unsent, "fitting"), (:local, "fitting"),
]

fn has_one_fresh_sitter(hall: Hall) -> Bool {
  hall.sitters.keys().map(id => (hall.sitters[id].name, hall.fitting_of(id)))
    == [("Sitter 1", Fitting())]
}

test "resizing a prop doesn't bring back one that another tab took off the shelf" {
  (slider, size) = each(("Height of Flat cushion", "80"), ("Sink of Flat cushion", "40"))
  tab = open_tab("/?step=shelf")
  tab.click("Size of Flat cushion")
  save_hall(tab, Hall(Fitting(shelf: shelf_of([:chair]))), is_heard: false)
  tab.type(slider, size)
  expect tab.value("Count of Flat cushion") == "0" and tab.value(slider) == size
}

test "one measurement doesn't undo another that was given in another tab" {
  tab = open_tab("/")
  var measured = Fitting()
  measured.body.shin = 560
  save_hall(tab, Hall(measured), is_heard: false)
  tab.type("Thigh", "500")
  expect tab.texts(css(".dimension")) == ["50 cm", "56 cm", "14 cm"]
}

// The first tab's slump couldn't be saved. Then there was room for the second tab's sharp pain.
fn tabs_that_parted() -> (BrowserTab, BrowserTab) {
  (first, second) = (open_tab("/?step=sit"), open_tab("/?step=sit"))
  first.set_storage_full(true)
  answer(first, ["It slumps"])
  first.set_storage_full(false)
  answer(second, ["Sharp pain", "Knee"])
  (first, second)
}

test "a tab that failed to save still hears of pain from another" {
  (first, _) = tabs_that_parted()
  expect first.texts(css(".too-far")) == ["150°", "150°", "150°", "150°"]
  expect try_it(first, [:heading]) == ["Sit on a chair"]
}

test "a tab that failed to save keeps both tabs' reports with its next answer" {
  (first, second) = tabs_that_parted()
  answer(first, ["An ache"])
  first.reload()
  expect tries(first, [:verdict]) == ["An ache", "Back slumped", "Sharp pain in the knee"]
  expect tries(second, [:verdict]) == tries(first, [:verdict])
}

fn forget_the_only_sitter(tab: BrowserTab) {
  forget(tab, "Sitter 1")
  go_to(tab, "Try it")
}

test "a tab that failed to save can still forget the last sitter for good" {
  (first, _) = tabs_that_parted()
  forget_the_only_sitter(first)
  first.reload()
  expect tries(first, [:verdict]) == []
}

type Which = first | second
type Complaint = slump | numbness | ache
type Mishap = report(Which, Complaint) | fill_storage | make_room | reload(Which)

table Complaint.choice(self) -> (Str, Str) {
  :slump    => ("It slumps", "Back slumped")
  :numbness => ("One is numb", "A foot went numb")
  :ache     => ("An ache", "An ache")
}

// A report takes half a second here, which is too long for the 200 runs that parameters would get.
fn draw_mishaps(seed: Int) -> List<Mishap> {
  var rng = random.new(u64(seed)), mishaps = List<Mishap>()
  for _ in 0..12 {
    which = Which.all[rng.below(2)]
    mishaps.push(match rng.below(8) {
      0 => :reload(which)
      1 => :fill_storage
      2 | 3 => :make_room
      else => :report(which, Complaint.all[rng.below(3)])
    })
  }

  mishaps
}

test "each tab has all that's saved and all that it was told, and warns just if those differ" {
  set_time_limit(120s)
  mishaps = draw_mishaps(each(0..8))
  tabs = [open_tab("/?step=sit"), open_tab("/?step=sit")]
  var saved = List<Text>(), unsaved = [List<Text>(), List<Text>()], is_full = true
  for tab in tabs { tab.set_storage_full(is_full) }
  for mishap in mishaps {
    match mishap {
      :report(which, complaint) => {
        (choice, verdict) = complaint.choice()
        answer(tabs[Int(which)], [choice])
        unsaved[Int(which)].push(verdict)
        if not is_full { saved.append(replace(edit unsaved[Int(which)], [])) }
      }
      :fill_storage | :make_room => {
        is_full = mishap == :fill_storage
        for tab in tabs { tab.set_storage_full(is_full) }
      }
      :reload(which) => {
        tabs[Int(which)].reload()
        unsaved[Int(which)] = []
      }
    }

    for at, tab in tabs {
      expect tries(tab, [:verdict]) == (saved + unsaved[at]).reversed()
      expect tab.count(role(:alert), showing: "couldn’t save") == Int(not unsaved[at].is_empty())
    }
  }
}

test "the only sitter can be forgotten even while nothing can be saved" {
  tab = open_tab("/?step=sit")
  answer(tab, ["Sharp pain", "Knee"])
  tab.set_storage_full(true)
  forget_the_only_sitter(tab)
  expect tries(tab, [:verdict]) == [] and tab.has_text(role(:alert), "couldn’t save")
  tab.set_storage_full(false)
  answer(tab, ["An ache"])
  tab.reload()
  expect tries(tab, [:verdict]) == ["An ache"]
}

test "a change that leaves the fitting as it was still saves what was waiting" {
  tab = open_tab("/")
  if each(false, true) { tab.store(:unsent, each("hall", "fitting"), "damaged") }
  tab.set_storage_full(true)
  tab.type("Knee injury", "Hurts fully folded")
  tab.set_storage_full(false)
  tab.fire_event("Thigh", "input")
  expect tab.count(role(:alert)) == 0
  tab.reload()
  expect tab.value("Knee injury") == "deep"
}

test "a change is saved even if it brings the fitting back to what this tab last saved" {
  tab = open_tab("/")
  tab.type("Knee injury", "Hurts fully folded")
  save_hall(tab, Hall(Fitting()), is_heard: false)
  tab.type("Knee injury", "Hurts past a right angle")
  save_hall(tab, Hall(Fitting()), is_heard: false)
  tab.fire_event("Knee injury", "change")
  tab.reload()
  expect tab.value("Knee injury") == "moderate"
}

test "a failed save is reported even while the saved fitting can't be read" {
  tab = open_tab("/?step=sit")
  tab.store(:unsent, each("hall", "fitting"), "damaged")
  tab.reload()
  tab.set_storage_full(true)
  answer(tab, ["An ache"])
  expect tab.has_text(role(:alert), "couldn’t be read")
  expect tab.has_text(role(:alert), "couldn’t save")
}

test "each step has a warning for each thing that's wrong with storage, and no other" {
  (is_damaged, is_full) = (each(false, true), each(false, true))
  tab = open_tab("/")
  if is_damaged {
    (area, key) = places[each(0..places.size)]
    tab.store(area, key, "damaged")
  }

  tab.set_storage_full(is_full)
  tab.type("Shin", "500")
  for step in steps.in_order {
    tab.click(css("nav a", showing: step.label))
    expect tab.count(role(:alert), showing: "couldn’t save") == Int(is_full)

    // A save that succeeds replaces what couldn't be read.
    expect tab.count(role(:alert), showing: "couldn’t be read") == Int(is_damaged and is_full)
  }
}

test "a tab that's returned to withdraws a setup that hurt while it was away" {
  tab = open_tab("/?step=sit")
  expect try_it(tab, [:heading]) == ["Sit Burmese style"]
  tab.hide()
  var hurt = Fitting()
  sit(edit hurt, on_cushion, sharp_in(:knee))
  save_hall(tab, Hall(hurt), is_heard: false)
  tab.show()
  expect try_it(tab, [:heading]) == ["Sit on a chair"]
}

test "forgetting keeps no copy of a fitting that couldn't be read" {
  tab = open_tab("/")
  tab.store(:unsent, "hall", `{"body":{"thigh":-1},"injuries":[{"joint":"hip","onset":"deep"}]}`)
  tab.type("Shin", "500")
  expect tab.stored(:unsent, "hall.unread") is not none
  forget_the_only_sitter(tab)
  expect tab.stored(:unsent, "hall.unread") is none
}

test "whatever was saved before, forgetting the only sitter leaves a fresh one and nothing else" {
  injuries = `"injuries":[{"joint":"hip","onset":"deep"}]`
  text = each("\{{injuries}\}", "\{{injuries}", "\{{injuries},\"from_a_later_version\":1\}")
  tab = open_tab("/")
  (place, saved_as) = places[each(0..places.size)]
  tab.store(place, saved_as, text)
  if each(false, true) { tab.type("Shin", "500") }
  forget_the_only_sitter(tab)
  for area in TabStorageArea.all {
    expect tab.stored_keys(area).filter(key => key != "sitter" or area == :local or area == :unsent)
      == if area == :unsent { ["hall"] } else { [] }
  }

  expect has_one_fresh_sitter(saved_hall(tab))
}

// This looks in the one area that Stet restores after a crash. test/crash.mjs kills a browser.
test "a report of pain is saved where it outlasts a crash" {
  tab = open_tab("/?step=sit")
  answer(tab, ["Sharp pain", "Knee"])
  saved = saved_hall(tab).fitting_of(first_id)
  expect saved?.objection(:burmese) == :sharp_pain(:knee)
}

test "a fitting that an earlier version saved is carried on, until its sitter is forgotten" {
  var hurt = Fitting(shelf: shelf_of([:firm_cushion, :chair]))
  sit(edit hurt, on_cushion, sharp_in(:knee))
  tab = open_tab("/?step=sit")
  tab.store(each(TabStorageArea.unsent, :local), "fitting", json.encode(hurt))
  tab.reload()
  answer(tab, ["It slumps"])
  tab.reload()
  expect tries(tab, [:verdict]) == ["Back slumped", "Sharp pain in the knee"]
  forget_the_only_sitter(tab)
  tab.visit("/?step=shelf")
  expect tab.count(css(".shelved:not(.is-gone)")) == 2
  tab.click("Next: try a seat")
  expect tries(tab, [:verdict]) == [] and tab.browser_messages().is_empty()
}

test "forgetting erases ticked pain, in every tab, whether or not it had been saved" {
  (tab, other) = (open_tab("/?step=sit"), open_tab("/?step=sit"))
  tab.set_storage_full(each(false, true))
  for choice in ["Sharp pain", "Knee"] { tab.click(choice) }
  tab.set_storage_full(false)
  forget_the_only_sitter(tab)
  expect other.is_visible("This sitter has been forgotten")
  open_sitter(other, "Sitter 1", "Try it")
  expect tab.is_checked("No pain") and other.is_checked("No pain")
  expect has_one_fresh_sitter(saved_hall(tab))
}

test "a tab that's behind can't send or take back pain that it hasn't shown" {
  tab = open_tab("/?step=sit")
  tab.click("An ache")
  var elsewhere = Fitting()
  elsewhere.revise(Draft { setup: on_cushion, shelf: elsewhere.shelf }, sharp_in(:knee))
  save_hall(tab, Hall(elsewhere), is_heard: false)
  tab.click(each("No pain", send))
  expect tab.is_checked("Sharp pain") and tab.is_checked("Knee")
}

test "pain that's ticked in two tabs while one can't save is sent for both setups" {
  (first, second) = (open_tab("/?step=sit"), open_tab("/?step=sit"))
  first.set_storage_full(true)
  for choice in ["Sharp pain", "Ankle"] { first.click(choice) }
  expect first.has_text(role(:alert), "couldn’t save")
  first.set_storage_full(false)
  for choice in ["Try On a chair", "An ache"] { second.click(choice) }
  for _ in 0..2 { first.click(send) }
  expect tries(second) == ["2. On a chair, 45 cm", "1. Burmese, 13.5 cm"]
  expect tries(second, [:verdict]) == ["An ache", "Sharp pain in the ankle"]
}

test "a fitting that was saved without drafts still opens" {
  tab = open_tab("/?step=sit")
  sat = `"setup":{"posture":"burmese","seat":["firm_cushion"]},"heights":{"seat":135,"support":0}`
  tab.store(:unsent, "fitting", `{"trials":[{` + sat + `,"answers":{"pain":"sharp","places":[]}}]}`)
  tab.reload()
  expect tries(tab, [:verdict]) == ["Sharp pain"]
    and try_it(tab, [:heading]) == ["Kneel on a bench"]
}
