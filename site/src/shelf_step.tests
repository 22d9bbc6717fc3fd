import test_tabs { BrowserTab, css, open_tab }
import ./helpers { answer, count, go_to, hall_of, holdings, open_hall, open_sitter, take_props }

with test_tabs

test "the steps are reached by their links, and Back returns" {
  tab = open_tab("/?step=nonsense")
  tab.click("Next: the shelf")
  expect tab.texts(css("h1")) == ["What’s on the shelf?"] and tab.is_focused(css("h1"))
  tab.back()
  expect tab.is_visible("Thigh")
}

test "a count goes from none to 99, and the pile follows it up to six" {
  tab = open_tab("/?step=shelf")
  for _ in 0..4 { tab.click("One more Folded blanket") }
  expect tab.value("Count of Folded blanket") == "6" and tab.count(css("[data-prop=blanket]")) == 6
  count(tab, "Folded blanket", " 98 ")
  tab.click("One more Folded blanket")
  expect tab.value("Count of Folded blanket") == "99" and tab.is_disabled("One more Folded blanket")
  expect tab.count(css("[data-prop=blanket]")) == 6
  tab.click("One fewer Chair")
  expect tab.texts(css(".is-gone h2")) == ["Chair"] and tab.is_disabled("One fewer Chair")
  expect tab.count(css(".toast")) == 0
}

test "a prop's height and softness give its height under a sitter" {
  tab = open_tab("/?step=shelf")
  expect tab.texts("Size of Soft round cushion") == ["17 cm, or 11.1 cm sat on"]
  tab.click("Size of Soft round cushion")
  tab.type("Height of Soft round cushion", "200")
  tab.type("Sink of Soft round cushion", "40")
  tab.reload()
  expect tab.texts("Size of Soft round cushion") == ["20 cm, or 12 cm sat on"]
}

test "resizing a prop that's gone doesn't bring it back, and recounting it keeps its size" {
  tab = open_tab("/?step=shelf")
  tab.click("One fewer Soft round cushion")
  tab.click("Size of Soft round cushion")
  tab.type("Sink of Soft round cushion", "40")
  tab.type("Height of Soft round cushion", "200")
  expect tab.texts(css(".is-gone h2")) == ["Soft round cushion"]
  tab.click("One more Soft round cushion")
  expect tab.texts("Size of Soft round cushion") == ["20 cm, or 12 cm sat on"]
}

test "the shelf is reset only after a question" {
  tab = open_tab("/?step=shelf")
  expect tab.is_disabled("Back to the usual shelf")
  tab.click("One fewer Chair")
  tab.click("Back to the usual shelf")
  tab.click("Cancel")
  expect tab.value("Count of Chair") == "0"
  tab.click("Back to the usual shelf")
  tab.click("Reset the shelf")
  expect tab.value("Count of Chair") == "1"
}

test "a count that's too high, or isn't one, is refused with the reason" {
  not_a_count = "A count is a whole number from 0 to 99."
  (typed, reason) = each(
    ("100", "That’s too many. A count goes up to 99."),
    ("-1", not_a_count),
    ("1.5", not_a_count),
    ("", not_a_count),
    ("99999999999999999999", not_a_count),
  )
  tab = open_tab("/?step=shelf")
  count(tab, "Chair", typed)
  expect tab.has_text(css(".toast"), reason) and tab.value("Count of Chair") == "1"
}

// The rows for the mat, the chair and the firm cushion.
fn tallies(tab: BrowserTab) -> List<Text> {
  go_to(tab, "The shelf")
  all = tab.texts(css(".tally"))
  [Prop.mat, :chair, :firm_cushion].map(prop => all[Int(prop)])
}

test "everyone sees how many are owned, in use and free" {
  tab = open_hall(hall_of(["Ben", "Ann"]), "/?step=sit")
  answer(tab, [])
  take_props(tab)
  open_sitter(tab, each("Ann", "Ben"), "The shelf")
  (taken, free) = ("1 owned · 1 in use · 0 free", "1 owned · 0 in use · 1 free")
  expect tallies(tab) == [taken, free, taken] and tab.value("Count of Floor mat") == "1"
}

test "a count can't go below the number in use, and a reset stops there" {
  tab = open_hall(hall_of(["Ann", "Ben"]), "/?step=shelf")
  count(tab, "Chair", "12")
  for name in ["Ben", "Ann"] {
    open_sitter(tab, name, "Your legs")
    tab.type("Knee injury", "Hurts fully folded")
    go_to(tab, "Try it")
    answer(tab, [])
    take_props(tab)
  }

  expect holdings(tab) == ["A chair", "A chair"]
  count(tab, "Chair", "1")
  refusal = "The count can’t go below the 2 in use. Ann and Ben each have a chair."
  expect tab.has_text(css(".toast"), refusal) and tab.value("Count of Chair") == "12"
  expect tallies(tab)[..2] == ["1 owned · 0 in use · 1 free", "12 owned · 2 in use · 10 free"]
  for control in ["Back to the usual shelf", "Reset the shelf", "One fewer Chair"] {
    tab.click(control)
  }

  expect tallies(tab)[1] == "2 owned · 2 in use · 0 free"
  for control in ["The hall", "Put everything back", "Put it all back"] { tab.click(control) }
  for name in ["Ann", "Ben"] {
    open_sitter(tab, name, "Your seat")
    expect tab.texts(css(".arrangement:first-child :is(h2, .verdict)"))
      == ["On a chair", "When you tried it: comfortable."]
  }

  go_to(tab, "The shelf")
  for control in ["Back to the usual shelf", "Reset the shelf"] { tab.click(control) }
  expect tallies(tab)[1] == "1 owned · 0 in use · 1 free"
}
