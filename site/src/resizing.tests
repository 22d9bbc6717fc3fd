// What the page says once a prop that's been sat on is given another size.
import test_tabs { BrowserTab, css, open_tab }
import ./fitting { Fitting }
import ./hall { Hall }
import ./helpers { all_well, answer, go_to, open_hall, resize, setup, sit, try_it }
import ./props { Prop, Stock }

with test_tabs

const cushion = "Firm round cushion"
const sit_again = "Sit on this one again"
const has_changed = "Its height has changed since you tried it"

// The everyday seat's height, and what's said of it.
fn everyday_seat(tab: BrowserTab) -> List<Text> {
  go_to(tab, "Your seat")
  tab.texts(css(".arrangement:first-child :is(.dimension, .verdict)"))
}

test "a comfortable cushion that's resized by a centimeter or more has to be sat on again" {
  tab = open_tab("/?step=sit")
  answer(tab, [])
  resize(tab, cushion, "160")
  go_to(tab, "Try it")
  expect try_it(tab, [:heading]) == ["This one fits"]
  expect everyday_seat(tab) == ["14.4 cm", "When you tried it: comfortable."]
  resize(tab, cushion, "250")
  expect everyday_seat(tab) == ["22.5 cm", "{has_changed}."]
  go_to(tab, "Try it")
  expect try_it(tab, [:heading, :why, :height])
    == [sit_again, "{has_changed}. The seat was 13.5 cm, and is now 22.5 cm.", "22.5 cm"]
  answer(tab, [])
  expect try_it(tab, [:heading]) == ["This one fits"]
  expect everyday_seat(tab) == ["22.5 cm", "When you tried it: comfortable."]
}

test "a slump on a cushion that's since been resized asks for another sitting, and no change" {
  tab = open_tab("/?step=sit")
  answer(tab, ["It slumps"])
  resize(tab, cushion, "250")
  go_to(tab, "Try it")
  expect try_it(tab, [:heading, :why, :height])
    == [sit_again, "{has_changed}. The seat was 13.5 cm, and is now 22.5 cm.", "22.5 cm"]
  expect try_it(tab, [:props]) == [cushion]
}

test "knee cushions aren't said to raise a seat that ached and has been resized" {
  tab = open_tab("/?step=sit")
  answer(tab, ["An ache", "Knee"])
  resize(tab, cushion, "180")
  go_to(tab, "Try it")
  expect try_it(tab, [:heading, :why, :height]) == [
    "Put a knee cushion under each knee",
    "This shifts the load from where it ached.",
    "16.2 cm",
  ]
}

test "each seat on the card has its verdict just while it's within 1 cm of what was sat on" {
  (prop, seat) = each((Prop.firm_cushion, 0), (:knee_cushion, 0), (:low_bench, 1), (:towel, 1))
  (offset, is_current) = each((-10, false), (-9, true), (9, true), (10, false))
  var fitting = Fitting()
  sit(edit fitting, setup(:burmese, [:firm_cushion], support: :knee_cushion), all_well)
  sit(edit fitting, setup(:bench, [:low_bench], support: :towel), all_well)
  stock = fitting.shelf.stock(prop)
  fitting.shelf.set(prop, Stock { ..stock, thickness: stock.settled() + offset, sink: 0 })
  var expected = List<Text>.filled(2, "When you tried it: comfortable.")
  if not is_current { expected[seat] = "{has_changed}." }
  expect open_hall(Hall(fitting), "/?step=seat").texts(css(".verdict")) == expected
}

test "a resized seat that's asked for says what has changed, and another posture can be had" {
  var fitting = Fitting()
  sit(edit fitting, setup(:burmese, [:firm_cushion], support: :knee_cushion), all_well)
  tab = open_hall(Hall(fitting), "/")
  resize(tab, "Knee cushion", "100")
  go_to(tab, "Your seat")
  tab.click("Try the seat for every day")
  expect try_it(tab, [:heading, :why, :height])
    == [sit_again, "{has_changed}. The support was 4.9 cm, and is now 7 cm.", "13.5 cm"]
  tab.click("Try On a chair")
  expect try_it(tab, [:heading, :why, :height])
    == ["Sit on a chair", "You asked to try this.", "45 cm"]
}

test "a report that's waiting to be saved keeps its height when another tab resizes the cushion" {
  (tab, other) = (open_tab("/?step=sit"), open_tab("/"))
  tab.set_storage_full(true)
  answer(tab, [])
  tab.set_storage_full(false)
  resize(other, cushion, "250")
  expect try_it(tab, [:heading]) == [sit_again]
    and everyday_seat(tab) == ["22.5 cm", "{has_changed}."]
}
