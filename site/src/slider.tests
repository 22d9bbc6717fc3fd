// Fingers and the mouse on the sliders, in Chromium.
import random
import test_tabs { BrowserTab, css, open_tab, wait }
import ./helpers { go_to, open_phone, set_long_legs, try_it }
import ./steps

with test_tabs

// Puts a finger this far along a slider, and swipes straight up.
fn swipe(tab: BrowserTab, slider: Str, along: F64) {
  box = tab.bounding_box(slider)
  (x, y) = (box.width * along, box.height / 2.0)
  tab.finger_down(slider, x, y)
  tab.finger_move(slider, x, y - 40.0)
  tab.finger_up()
}

// The knob is about 0.84 of the way along.
test "a swipe that starts on a slider only scrolls" {
  tab = open_phone(390, 844, "/")
  set_long_legs(tab)
  tab.scroll_by(css("h1"), 0.0, -2000.0)
  top = tab.bounding_box(css("h1")).y
  swipe(tab, "Shin", each(0.3, 0.84))
  expect tab.bounding_box(css("h1")).y < top
  expect tab.value("Shin") == "600"
  go_to(tab, "Try it")
  expect try_it(tab, [:props]) == ["Chair", "Folded blanket", "Flat cushion"]
  expect try_it(tab, [:height]) == ["52.3 cm"]
}

test "a swipe over a prop's sliders leaves its size alone" {
  tab = open_phone(390, 844, "/?step=shelf")
  tab.click("Size of Firm round cushion")
  swipe(tab, "{each("Height", "Sink")} of Firm round cushion", 0.85)
  expect tab.texts("Size of Firm round cushion") == ["15 cm, or 13.5 cm sat on"]
}

// Unfolds all that's on this step, and gives a target for each slider there.
fn sliders_on(tab: BrowserTab) -> List<Text> {
  for at in 1..=tab.count(css("details")) { tab.click(css(".shelved:nth-child({at}) summary")) }
  var found = List<Text>()
  for line in tab.screen().lines() {
    for field in line.split('<') {
      (name, some(_)) = field.cut(':') else continue
      slider = css("input[type=range][aria-label='{name}']")
      if tab.count(slider) == 1 { found.push(slider) }
    }
  }

  expect found.size == tab.count(css("input[type=range]"))
  found
}

test "no swipe up or down, from anywhere on any slider, changes what's shown or saved" {
  set_time_limit(120s)
  var rng = random.new(u64(each(0..2)))
  tab = open_phone(390, 844, "/?step={each(steps.in_order).name}")
  for slider in sliders_on(tab) {
    was = (tab.value(slider), tab.screen())
    box = tab.bounding_box(slider)
    (x, y) = (box.width * (0.02 + 0.96 * rng.float()), box.height / 2.0)
    (slant, rise) = (30.0 * rng.float() - 15.0, if rng.below(2) == 0 { -40.0 } else { 40.0 })
    tab.focus(slider)
    tab.finger_down(slider, x, y)
    tab.finger_move(slider, x + slant, y + rise)
    expect tab.stored(:unsent, "hall") is none
    if rng.below(4) == 0 { tab.cancel_touch() } else { tab.finger_up() }
    expect (tab.value(slider), tab.screen()) == was and tab.stored(:unsent, "hall") is none
  }
}

test "a finger that lands on a slider while the page is scrolling doesn't set it" {
  tab = open_phone(390, 844, "/")
  tab.scroll_by(css("h1"), 0.0, 200.0)
  tab.tap("Thigh")
  expect tab.value("Thigh") == "430"
  wait(1s)
  tab.tap("Thigh")
  expect tab.value("Thigh") == "440"
}

test "a swipe that sets off sideways, and then turns up the screen, leaves the slider as it was" {
  tab = open_phone(390, 844, "/")
  tab.finger_down("Shin", 100.0, 10.0)
  tab.finger_move("Shin", 124.0, 8.0)
  tab.finger_move("Shin", 124.0, -100.0)
  tab.finger_up()
  expect tab.value("Shin") == "490"
}

test "a swipe doesn't undo what another tab enters while the finger is down" {
  (tab, other) = (open_phone(390, 844, "/"), open_tab("/"))
  tab.finger_down("Shin", 100.0, 10.0)
  other.type("Shin", "600")
  tab.finger_move("Shin", 100.0, -40.0)
  tab.finger_up()
  expect tab.value("Shin") == "600" and other.value("Shin") == "600"
}

type Way = finger | tap | mouse | keys

test "a slider can be set by a finger, the mouse or the keys, even after a swipe" {
  set_time_limit(120s)
  tab = open_phone(390, 1200, "/")
  box = tab.bounding_box("Shin")
  (knob, end, y) = (box.width * 0.465, box.width - 2.0, box.height / 2.0)
  swipe(tab, "Shin", 0.3)
  wait(1s)
  match each(Way.all) {
    :finger => {
      tab.finger_down("Shin", knob, y)
      tab.finger_move("Shin", end, y + 10.0)
      expect tab.texts(css(".dimension"))[1] == "64 cm"
      tab.finger_up()
    }
    :tap => {
      tab.finger_down("Shin", end, y)
      tab.finger_up()
    }
    :mouse => {
      tab.point_at("Shin", knob, y)
      tab.pointer_down()
      tab.point_at("Shin", end, y)
      tab.pointer_up()
    }
    :keys => for _ in 0..30 { tab.press_in("Shin", "right") }
  }

  expect tab.value("Shin") == "640"
  tab.reload()
  expect tab.texts(css(".dimension")) == ["43 cm", "64 cm", "14 cm"]
}
