import test_tabs { css, open_tab }
import ./helpers { answer, tries }

with test_tabs

test "each try is listed, newest first, and only a painless one can be kept" {
  tab = open_tab("/?step=sit")
  expect not tab.is_visible("What you’ve tried")
  answer(tab, ["It slumps"])
  answer(tab, ["An ache", "Hip"])
  expect tab.is_visible("What you’ve tried")
  expect tries(tab) == ["2. Burmese, 16.3 cm", "1. Burmese, 13.5 cm"]
  expect tries(tab, [:props]) == ["Folded blanket + firm round cushion", "Firm round cushion"]
  expect tries(tab, [:verdict]) == ["An ache in the hip", "Back slumped"]
  expect tries(tab, [:fate]) == ["Won’t be offered again"] and not tab.is_visible("Keep try 2")
  tab.click("Keep try 1")
  expect tab.texts(css(".verdict"))[0] == "When you tried it: back slumped."
}

test "an earlier try can be repeated, and once it hurts it's closed" {
  tab = open_tab("/?step=sit")
  answer(tab, ["It slumps"])
  tab.click("Repeat try 1")
  expect tab.texts(css(".total")) == ["Seat height 13.5 cm 5.3 in"]
  answer(tab, ["An ache"])
  expect tries(tab, [:fate]) == ["Won’t be offered again", "Not open to you now"]
  expect tab.count(css(".entry button")) == 0
}

test "a painless try is closed once its cushion has gone, or an injury rules it out" {
  tab = open_tab("/?step=sit")
  answer(tab, ["It slumps"])
  expect tab.count(css(".entry button")) == 2
  if each(true, false) {
    tab.visit("/?step=shelf")
    tab.click("One fewer Firm round cushion")
  } else {
    tab.visit("/")
    tab.type("Knee injury", "Hurts fully folded")
  }

  tab.visit("/?step=sit")
  expect tries(tab, [:fate]) == ["Not open to you now"] and tab.count(css(".entry button")) == 0
}

test "when no change is left, the closest try can be kept" {
  tab = open_tab("/")
  tab.type("Knee injury", "Hurts past a right angle")
  tab.visit("/?step=sit")
  for _ in 0..10 {
    if tab.is_visible("No single change is left to try") { break }
    answer(tab, ["It slumps"])
  }

  tab.click("Keep the closest so far")
  expect tab.texts(css(".arrangement h2"))[0] == "On a chair"
}

test "each sketch shows the figure as it was fitted to that try" {
  tab = open_tab("/?step=sit")
  answer(tab, ["They hover"])
  answer(tab, [])
  expect tab.attribute(css(".entry:last-child .knee circle"), "cy") == "-73"

  // The second try had a blanket under each knee.
  expect tab.attribute(css(".entry:first-child .knee circle"), "cy") == "-81"
}
