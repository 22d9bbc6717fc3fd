// Presses twice at one spot on the screen, whatever has come to be there, in Chromium.
import json
import test_tabs { BrowserTab, css, wait }
import ./helpers { hall_of, name_shown, open_phone }

with test_tabs

const names: List<Text> = ["Ann", "Ben", "Cara", "Dev", "Eli"]

// Eli has long legs and a hurt knee.
fn open_hall_of_five(width: Int, height: Int) -> BrowserTab {
  var hall = hall_of(names.map(it => it[..]))
  hall.fit("Eli", :set_thigh(520))
  hall.fit("Eli", :set_shin(600))
  hall.fit("Eli", :set_injury(:knee, :moderate))
  tab = open_phone(width, height, "/")
  tab.store(:unsent, "hall", json.encode(hall))
  tab.store(:tab, "sitter", none)
  tab.visit("/?step=hall")
  tab
}

fn middle_of(tab: BrowserTab, target: Str) -> (F64, F64) {
  tab.hover(target)
  box = tab.bounding_box(target)
  (box.x + box.width / 2.0, box.y + box.height / 2.0)
}

fn tap_at(tab: BrowserTab, spot: (F64, F64)) {
  page = tab.bounding_box(css("html"))
  tab.finger_down(css("html"), spot.0 - page.x, spot.1 - page.y)
  tab.finger_up()
}

fn legs(tab: BrowserTab) -> List<Text> {
  ["Thigh", "Shin", "Knee lift", "Knee injury"].map(field => tab.value(field))
}

test "a double tap on a name opens that sitter unchanged" {
  set_time_limit(120s)
  (width, height) = each((390, 844), (360, 740), (768, 1024))
  tab = open_hall_of_five(width, height)
  for name in names {
    for gap in [100ms, 200ms, 300ms] {
      spot = middle_of(tab, "Open {name}")
      wait(1s)
      tap_at(tab, spot)
      wait(gap)
      tap_at(tab, spot)
      expect name_shown(tab) == name
      expect legs(tab)
        == if name == "Eli" { ["520", "600", "140", "moderate"] } else { ["430", "490", "140", ""] }
      tab.click("The hall")
    }
  }
}
