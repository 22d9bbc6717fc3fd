// Presses twice at one spot on the screen, whatever has come to be there, in Chromium.
import random
import test_tabs { BrowserTab, css, wait }
import ./hall { Hall }
import ./helpers { hall_of, name_shown, open_hall }

with test_tabs

const names: List<Text> = ["Ann", "Ben", "Cara", "Dev", "Eli"]

// Eli has long legs and a hurt knee.
fn hall_of_five() -> Hall {
  var hall = hall_of(names.map(it => it[..]))
  hall.change_profile("Eli", :set_thigh(520))
  hall.change_profile("Eli", :set_shin(600))
  hall.change_profile("Eli", :set_injury(:knee, :moderate))
  hall
}

fn middle_of(tab: BrowserTab, target: Str) -> (F64, F64) {
  tab.hover(target)
  box = tab.bounding_box(target)
  (box.x + box.width / 2.0, box.y + box.height / 2.0)
}

fn tap_at(tab: BrowserTab, spot: (F64, F64)) {
  page = tab.bounding_box(css("html"))
  tab.finger_down(css("html"), spot.0 - page.x, spot.1 - page.y)
  tab.finger_up()
}

fn legs(tab: BrowserTab) -> List<Text> {
  ["Thigh", "Shin", "Knee lift", "Knee injury"].map(field => tab.value(field))
}

test "a double tap on a name opens that sitter unchanged" {
  set_time_limit(120s)
  (width, height) = each((390, 844), (360, 740), (768, 1024))
  tab = open_hall(hall_of_five(), "/?step=hall", phone: (width, height))
  for name in names {
    for gap in [100ms, 200ms, 300ms] {
      spot = middle_of(tab, "Open {name}")
      wait(1s)
      tap_at(tab, spot)
      wait(gap)
      tap_at(tab, spot)
      expect name_shown(tab) == name
      expect legs(tab)
        == if name == "Eli" { ["520", "600", "140", "moderate"] } else { ["430", "490", "140", ""] }
      tab.click("The hall")
    }
  }
}

fn click_at(tab: BrowserTab, spot: (F64, F64)) {
  page = tab.bounding_box(css("html"))
  tab.point_at(css("html"), spot.0 - page.x, spot.1 - page.y)
  tab.pointer_down()
  tab.pointer_up()
}

// The last control of each gives way to another screen, or closes a dialog.
const routes: List<List<Text>> = [
  ["Open Ann"],
  ["Open Dev"],
  ["Open Eli"],
  ["Open Eli", "Next: the shelf"],
  ["Open Ann", "Next: the shelf", "Next: try a seat"],
  ["Open Ann", "Rename this sitter", "Save the name"],
  ["Open Ann", "Rename this sitter", "Cancel"],
  ["Forget Ben", "Forget them"],
  ["Open Ann", "Next: the shelf", "One fewer Chair", "Back to the usual shelf", "Reset the shelf"],
]

test "the second half of a double tap or click does nothing to what the first has uncovered" {
  set_time_limit(120s)
  (width, height, is_finger) =
    each((390, 844, true), (360, 740, true), (768, 1024, true), (390, 844, false))
  var rng = random.new(u64(width))
  tab = open_hall(hall_of_five(), "/?step=hall", phone: (width, height))
  for route in routes {
    for control in route[..route.size - 1] {
      tab.click(control)
      wait(1s)
    }

    last = route[route.size - 1]
    (x, y) = middle_of(tab, last)
    near = (x + 20.0 * rng.float() - 10.0, y + 20.0 * rng.float() - 10.0)
    wait(1s)
    if is_finger { tab.tap(last) } else { tab.click(last) }
    wait(Duration.from_ms(50 + rng.below(300)))
    after_one = (tab.screen(), tab.stored(:unsent, "hall"))
    if is_finger { tap_at(tab, near) } else { click_at(tab, near) }
    expect (tab.screen(), tab.stored(:unsent, "hall")) == after_one
    tab.click("The hall")
    wait(1s)
  }
}

test "a slider that a tap has uncovered can be dragged at once, and tapped a moment later" {
  tab = open_hall(hall_of_five(), "/?step=hall", phone: (390, 844))
  spot = middle_of(tab, "Open Dev")
  tap_at(tab, spot)
  tab.finger_down("Shin", 166.0, 10.0)
  tab.finger_move("Shin", 356.0, 10.0)
  tab.finger_up()
  wait(1s)
  tap_at(tab, spot)
  expect legs(tab) == ["305", "640", "140", ""]
}
