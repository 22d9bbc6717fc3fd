// Fingers and the mouse on the sliders, in Chromium.
import test_tabs { BrowserTab, css }
import ./helpers { go_to, open_phone, set_long_legs }

with test_tabs

// Puts a finger this far along a slider, and swipes straight up.
fn swipe(tab: BrowserTab, slider: Str, along: F64) {
  box = tab.bounding_box(slider)
  (x, y) = (box.width * along, box.height / 2.0)
  tab.finger_down(slider, x, y)
  tab.finger_move(slider, x, y - 40.0)
  tab.finger_up()
}

// The knob is about 0.84 of the way along.
test "a swipe that starts on a slider only scrolls" {
  tab = open_phone(390, 844, "/")
  set_long_legs(tab)
  tab.scroll_by(css("h1"), 0.0, -2000.0)
  top = tab.bounding_box(css("h1")).y
  swipe(tab, "Shin", each(0.3, 0.84))
  expect tab.bounding_box(css("h1")).y < top
  expect tab.value("Shin") == "600"
  go_to(tab, "Try it")
  expect tab.texts(css(".recipe .name")) == ["Chair", "Folded blanket", "Flat cushion"]
  expect tab.texts(css(".dimension")) == ["52.3 cm"]
}

test "a swipe over a prop's sliders leaves its size alone" {
  tab = open_phone(390, 844, "/?step=shelf")
  tab.click("Size of Firm round cushion")
  swipe(tab, "{each("Height", "Sink")} of Firm round cushion", 0.85)
  expect tab.texts("Size of Firm round cushion") == ["15 cm, or 13.5 cm sat on"]
}
