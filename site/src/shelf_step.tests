import test_tabs { css, open_tab, role }

with test_tabs

test "the steps are reached by their links, and Back returns" {
  tab = open_tab("/?step=nonsense")
  tab.click("Next: the shelf")
  expect tab.texts(css("h1")) == ["What’s on the shelf?"] and tab.is_focused(css("h1"))
  tab.back()
  expect tab.is_visible("Thigh")
}

test "a count goes from none to six, and the pile follows it" {
  tab = open_tab("/?step=shelf")
  for _ in 0..4 { tab.click("One more Folded blanket") }
  expect tab.texts(role(:status, "Count of Folded blanket")) == ["6"]
    and tab.is_disabled("One more Folded blanket")
  expect tab.count(css("[data-prop=blanket]")) == 6
  tab.click("One fewer Chair")
  expect tab.texts(css(".is-gone h2")) == ["Chair"] and tab.is_disabled("One fewer Chair")
}

test "a prop's height and softness give its height under a sitter" {
  tab = open_tab("/?step=shelf")
  expect tab.texts("Size of Soft round cushion") == ["17 cm, or 11.1 cm sat on"]
  tab.click("Size of Soft round cushion")
  tab.type("Height of Soft round cushion", "200")
  tab.type("Sink of Soft round cushion", "40")
  tab.reload()
  expect tab.texts("Size of Soft round cushion") == ["20 cm, or 12 cm sat on"]
}

test "resizing a prop that's gone doesn't bring it back, and recounting it keeps its size" {
  tab = open_tab("/?step=shelf")
  tab.click("One fewer Soft round cushion")
  tab.click("Size of Soft round cushion")
  tab.type("Sink of Soft round cushion", "40")
  tab.type("Height of Soft round cushion", "200")
  expect tab.texts(css(".is-gone h2")) == ["Soft round cushion"]
  tab.click("One more Soft round cushion")
  expect tab.texts("Size of Soft round cushion") == ["20 cm, or 12 cm sat on"]
}

test "the shelf is reset only after a question" {
  tab = open_tab("/?step=shelf")
  expect tab.is_disabled("Back to the usual shelf")
  tab.click("One fewer Chair")
  tab.click("Back to the usual shelf")
  tab.click("Cancel")
  expect tab.texts(role(:status, "Count of Chair")) == ["0"]
  tab.click("Back to the usual shelf")
  tab.click("Reset the shelf")
  expect tab.texts(role(:status, "Count of Chair")) == ["1"]
}
