import test_tabs { css, open_tab }
import ./helpers { answer, forget, go_to, rename, send, take_props, tries, try_it }

with test_tabs

test "the example in README.md runs as it's shown" {
  tab = open_tab("/")
  rename(tab, "Ann")
  for link in ["Next: the shelf", "Next: try a seat"] { tab.click(link) }
  expect try_it(tab, [:title, :height, :props])
    == ["Try 1 · Burmese", "13.5 cm", "Firm round cushion"]
  for choice in ["They rest", "It slumps", "Both awake", send] { tab.click(choice) }
  expect try_it(tab, [:heading, :height]) == ["Add a folded blanket to the seat", "16.3 cm"]
  for choice in ["They rest", "Upright", "Both awake", send] { tab.click(choice) }
  expect try_it(tab, [:heading]) == ["This one fits"]
  tab.click("See your seat")
  expect tab.texts(css(".arrangement :is(.eyebrow, .dimension, .name)")) == [
    "For every day", "16.3 cm", "Folded blanket", "Firm round cushion",
    "For long days", "16 cm", "Low bench",
  ]
}

test "forgetting the only sitter starts afresh with the same shelf, but only after a question" {
  tab = open_tab("/")
  tab.type("Ankle injury", "Hurts fully pointed")
  tab.type("Shin", "500")
  tab.click("Next: the shelf")
  tab.click("One fewer High bench")
  tab.click("Next: try a seat")
  answer(tab, ["An ache"])
  tab.click("The hall")
  tab.click("Forget Sitter 1")
  expect tab.is_visible("Forget Sitter 1?")
  tab.click("Cancel")
  go_to(tab, "Try it")
  expect tab.count(css(".entry")) == 1
  forget(tab, "Sitter 1")
  expect tab.value("Ankle injury") == "" and tab.value("Shin") == "490"
  tab.click("Next: the shelf")
  expect tab.texts(css(".is-gone h2")) == ["High bench"]
  tab.click("Next: try a seat")
  expect tab.count(css(".entry")) == 0 and try_it(tab, [:height]) == ["13.5 cm"]
}

test "injuries and reports of pain outlast every other control on the page" {
  tab = open_tab("/")
  tab.type("Hip injury", "Hurts bent or turned far")
  tab.visit("/?step=sit")
  answer(tab, ["Sharp pain", "Ankle"])
  answer(tab, ["It slumps"])
  tab.click("Repeat try 2")
  tab.click("Keep try 2")
  tab.visit("/")
  tab.type("Thigh", "440")
  tab.type("Knee injury", "Hurts fully folded")
  tab.type("Knee injury", "No injury")
  tab.click("Next: the shelf")
  tab.click("One more Cork block")
  tab.click("Size of Chair")
  tab.type("Height of Chair", "500")
  tab.click("Back to the usual shelf")
  tab.click("Reset the shelf")
  tab.click("Next: try a seat")
  tab.reload()
  (hip, ankle) = ("Ruled out by your hip injury", "Ruled out by sharp ankle pain")
  expect tab.texts(css(".standing")) == [hip, hip, ankle, ankle, "Shown above"]
  expect tries(tab, [:verdict]) == ["Back slumped", "Sharp pain in the ankle"]
  expect tries(tab, [:fate]) == ["Your seat", "Won’t be offered again"]
}

test "no clicking about makes the page fail" {
  set_time_limit(120s)
  tab = open_tab(each("/", "/?step=shelf", "/?step=sit", "/?step=hall"))
  tab.run_random_steps(60)
}

test "every step fits a small phone, and starts at its top" {
  set_time_limit(120s)
  tab = open_tab("/")
  tab.resize(340, 640)
  for link in ["Next: the shelf", "Next: try a seat"] {
    expect not tab.overflows_horizontally(css("html"))
    tab.click(link)
    expect tab.bounding_box(css("h1")).y >= 0.0
  }

  answer(tab, ["It slumps", "An ache", "Lower back"])
  expect tab.bounding_box(css(".sitting .advice")).y >= 0.0
  answer(tab, [])
  expect not tab.overflows_horizontally(css("html"))
  tab.click("See your seat")
  expect not tab.overflows_horizontally(css("html"))
  rename(tab, "W".repeat(30))
  take_props(tab)
  expect not tab.overflows_horizontally(css("html"))
  tab.click("The hall")
  expect not tab.overflows_horizontally(css("html"))
  go_to(tab, "Try it")
  tab.click("Start again")
  expect not tab.overflows_horizontally(css("dialog"))
}
