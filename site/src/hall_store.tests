// What's saved, as tabs share it and as it's damaged. failed_saves.tests has storage that's full.
import test_tabs { TabStorageArea, css, open_tab, role }
import ./fitting { Fitting }
import ./hall { first_id }
import ./helpers {
  answer, forget_the_only_sitter, on_cushion, open_sitter, save_hall, saved_hall, send, sharp_in,
  shelf_of, sit, try_it,
}
import ./steps
import ./trials { Draft }

with test_tabs

// Where the hall is saved, and where earlier versions saved a fitting.
const places: List<(TabStorageArea, Text)> = [
  (:unsent, "hall"), (:unsent, "fitting"), (:local, "fitting"),
]

fn has_one_fresh_sitter(hall: Hall) -> Bool {
  hall.sitters.keys().map(id => (hall.sitters[id].name, hall.fitting_of(id)))
    == [("Sitter 1", Fitting())]
}

test "two tabs that take turns lose none of each other's changes" {
  (legs, sitting) = (open_tab("/"), open_tab("/?step=sit"))
  answer(sitting, ["An ache"])
  legs.type("Knee injury", "Hurts past a right angle")
  expect try_it(sitting, [:height]) == ["45 cm"]
  legs.type("Knee injury", "No injury")
  expect try_it(sitting, [:height]) == ["16.3 cm"]
}

test "what other tabs say while one is asking about the shelf outlasts the reset" {
  (shelf, legs, sitting) = (open_tab("/?step=shelf"), open_tab("/"), open_tab("/?step=sit"))
  shelf.click("One fewer Chair")
  shelf.click("Back to the usual shelf")
  answer(sitting, ["Sharp pain", "Knee"])
  legs.type("Hip injury", "Hurts bent or turned far")
  expect try_it(sitting, [:height]) == []
  shelf.click("Reset the shelf")
  expect try_it(sitting, [:height]) == ["45 cm"] and sitting.count(css(".too-far")) == 6
}

test "resizing a prop doesn't bring back one that another tab took off the shelf" {
  (slider, size) = each(("Height of Flat cushion", "80"), ("Sink of Flat cushion", "40"))
  tab = open_tab("/?step=shelf")
  tab.click("Size of Flat cushion")
  save_hall(tab, Hall(Fitting(shelf: shelf_of([:chair]))), is_heard: false)
  tab.type(slider, size)
  expect tab.value("Count of Flat cushion") == "0" and tab.value(slider) == size
}

test "one measurement doesn't undo another that was given in another tab" {
  tab = open_tab("/")
  var measured = Fitting()
  measured.profile.body.shin = 560
  save_hall(tab, Hall(measured), is_heard: false)
  tab.type("Thigh", "500")
  expect tab.texts(css(".dimension")) == ["50 cm", "56 cm", "14 cm"]
}

test "a change is saved even if it brings the fitting back to what this tab last saved" {
  tab = open_tab("/")
  tab.type("Knee injury", "Hurts fully folded")
  save_hall(tab, Hall(Fitting()), is_heard: false)
  tab.type("Knee injury", "Hurts past a right angle")
  save_hall(tab, Hall(Fitting()), is_heard: false)
  tab.fire_event("Knee injury", "change")
  tab.reload()
  expect tab.value("Knee injury") == "moderate"
}

test "a saved fitting that can't be read isn't passed over in silence" {
  tab = open_tab("/")
  tab.store(:unsent, each("hall", "fitting"), `{"body":{"thigh":-1}}`)
  tab.reload()
  expect tab.has_text(role(:alert), "couldn’t be read") and tab.value("Thigh") == "430"
  expect tab.has_text(role(:alert), "count the shelf again")
}

test "each step has a warning for each thing that's wrong with storage, and no other" {
  (is_damaged, is_full) = (each(false, true), each(false, true))
  tab = open_tab("/")
  if is_damaged {
    (area, key) = places[each(0..places.size)]
    tab.store(area, key, "damaged")
  }

  tab.set_storage_full(is_full)
  tab.type("Shin", "500")
  for step in steps.in_order {
    tab.click(css("nav a", showing: step.label))
    expect tab.count(role(:alert), showing: "couldn’t save") == Int(is_full)

    // A save that succeeds replaces what couldn't be read.
    expect tab.count(role(:alert), showing: "couldn’t be read") == Int(is_damaged and is_full)
  }
}

test "a tab that's returned to withdraws a setup that hurt while it was away" {
  tab = open_tab("/?step=sit")
  expect try_it(tab, [:heading]) == ["Sit Burmese style"]
  tab.hide()
  var hurt = Fitting()
  sit(edit hurt, on_cushion, sharp_in(:knee))
  save_hall(tab, Hall(hurt), is_heard: false)
  tab.show()
  expect try_it(tab, [:heading]) == ["Sit on a chair"]
}

test "forgetting keeps no copy of a fitting that couldn't be read" {
  tab = open_tab("/")
  tab.store(:unsent, "hall", `{"body":{"thigh":-1},"injuries":[{"joint":"hip","onset":"deep"}]}`)
  tab.type("Shin", "500")
  expect tab.stored(:unsent, "hall.unread") is not none
  forget_the_only_sitter(tab)
  expect tab.stored(:unsent, "hall.unread") is none
}

test "whatever was saved before, forgetting the only sitter leaves a fresh one and nothing else" {
  injuries = `"injuries":[{"joint":"hip","onset":"deep"}]`
  text = each("\{{injuries}\}", "\{{injuries}", "\{{injuries},\"from_a_later_version\":1\}")
  tab = open_tab("/")
  (place, saved_as) = places[each(0..places.size)]
  tab.store(place, saved_as, text)
  if each(false, true) { tab.type("Shin", "500") }
  forget_the_only_sitter(tab)
  for area in TabStorageArea.all {
    expect tab.stored_keys(area).filter(key => key != "sitter" or area == :local or area == :unsent)
      == if area == :unsent { ["hall"] } else { [] }
  }

  expect has_one_fresh_sitter(saved_hall(tab))
}

// This looks in the one area that Stet restores after a crash. test/crash.mjs kills a browser.
test "a report of pain is saved where it outlasts a crash" {
  tab = open_tab("/?step=sit")
  answer(tab, ["Sharp pain", "Knee"])
  saved = saved_hall(tab).fitting_of(first_id)
  expect saved?.profile.objection(:burmese) == :sharp_pain(:knee)
}

test "forgetting erases ticked pain, in every tab, whether or not it had been saved" {
  (tab, other) = (open_tab("/?step=sit"), open_tab("/?step=sit"))
  tab.set_storage_full(each(false, true))
  for choice in ["Sharp pain", "Knee"] { tab.click(choice) }
  tab.set_storage_full(false)
  forget_the_only_sitter(tab)
  expect other.is_visible("This sitter has been forgotten")
  open_sitter(other, "Sitter 1", "Try it")
  expect tab.is_checked("No pain") and other.is_checked("No pain")
  expect has_one_fresh_sitter(saved_hall(tab))
}

test "a tab that's behind can't send or take back pain that it hasn't shown" {
  tab = open_tab("/?step=sit")
  tab.click("An ache")
  var elsewhere = Fitting()
  elsewhere.profile.revise(Draft { setup: on_cushion, shelf: elsewhere.shelf }, sharp_in(:knee))
  save_hall(tab, Hall(elsewhere), is_heard: false)
  tab.click(each("No pain", send))
  expect tab.is_checked("Sharp pain") and tab.is_checked("Knee")
}
