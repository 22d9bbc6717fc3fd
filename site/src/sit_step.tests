import test_tabs { BrowserTab, css, open_tab }

with test_tabs

fn drawn_seat(tab: BrowserTab) -> List<Text> {
  var props = List<Text>()
  for i in 1..=tab.count(css(".spread [data-side=side] .seat > g")) {
    layer = css(".spread [data-side=side] .seat > g:nth-child({i})")
    props.push(tab.attribute(layer, "data-prop") else "")
  }

  props
}

test "the first suggestion is named, listed and drawn at its compressed height" {
  tab = open_tab("/?step=sit")
  expect tab.texts(css(".advice h2")) == ["Sit Burmese style"]
  expect tab.texts(css(".recipe li")) == ["Firm round cushion 15 cm, sinks to 13.5 cm"]
  expect tab.texts(css(".total")) == ["Seat height 13.5 cm 5.3 in"]
  expect drawn_seat(tab) == ["firm_cushion"]
  expect tab.attribute(css("[data-side=side] [data-prop=firm_cushion] rect"), "height") == "135"
  expect tab.texts(css(".dimension")) == ["13.5 cm"]
  expect (tab.attribute(css(".dimension path"), "d") else "").contains(" L -290.0 -135.0 ")
  expect tab.is_visible("All on the floor mat")
}

test "what isn't on the shelf isn't suggested" {
  tab = open_tab("/?step=shelf")
  for prop in ["Firm round cushion", "Low bench", "High bench", "Floor mat"] {
    tab.click("One fewer {prop}")
  }

  tab.click("Next: try a seat")
  expect tab.texts(css(".recipe li"))
    == ["Folded blanket 4 cm, sinks to 2.8 cm", "Soft round cushion 17 cm, sinks to 11.1 cm"]
  expect tab.texts(css(".total")) == ["Seat height 13.9 cm 5.5 in"]
  expect drawn_seat(tab) == ["blanket", "soft_cushion"]
  expect not tab.is_visible("All on the floor mat") and tab.count(css("[data-prop=mat]")) == 0
}

test "a short sitter with a hurt knee gets a chair and a footrest" {
  tab = open_tab("/")
  tab.type("Thigh", "360")
  tab.type("Shin", "400")
  tab.type("Knee injury", "Hurts past a right angle")
  tab.visit("/?step=sit")
  expect tab.texts(css(".recipe li")) == ["Chair 45 cm", "Cork block under each foot 7.5 cm"]
  expect tab.texts(css(".total")) == ["Seat height 45 cm 17.7 in"]
  expect tab.count(css("[data-side=front] .support [data-prop=block]")) == 2
}
