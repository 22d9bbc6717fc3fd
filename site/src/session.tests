import json
import test_tabs { BrowserTab, css, open_tab, role }
import ./helpers { shelf_of }

with test_tabs

// A tab that's frozen, or that Back returns to, doesn't hear what other tabs saved meanwhile.
fn save_unheard(tab: BrowserTab, fitting: Fitting) {
  tab.store(:local, "fitting", json.encode(fitting), is_heard: false)
}

test "resizing a prop doesn't bring back one that another tab took off the shelf" {
  (slider, size) = each(("Height of Flat cushion", "80"), ("Sink of Flat cushion", "40"))
  tab = open_tab("/?step=shelf")
  tab.click("Size of Flat cushion")
  save_unheard(tab, Fitting(shelf: shelf_of([:chair])))
  tab.type(slider, size)
  expect tab.texts(role(:status, "Count of Flat cushion")) == ["0"] and tab.value(slider) == size
}

test "one measurement doesn't undo another that was given in another tab" {
  tab = open_tab("/")
  var measured = Fitting()
  measured.body.shin = 560
  save_unheard(tab, measured)
  tab.type("Thigh", "500")
  expect tab.texts(css(".dimension")) == ["50 cm", "56 cm", "14 cm"]
}
