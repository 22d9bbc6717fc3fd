import test_tabs { BrowserTab, css, open_tab }
import ./helpers { answer, go_to, resize, send, tries, try_it }

with test_tabs

fn drawn_seat(tab: BrowserTab) -> List<Text> {
  var props = List<Text>()
  for i in 1..=tab.count(css(".spread [data-side=side] .seat > g")) {
    layer = css(".spread [data-side=side] .seat > g:nth-child({i})")
    props.push(tab.attribute(layer, "data-prop") else "")
  }

  props
}

test "the first suggestion is named, listed and drawn at its compressed height" {
  tab = open_tab("/?step=sit")
  expect try_it(tab, [:heading]) == ["Sit Burmese style"]
  expect try_it(tab, [:layers]) == ["Firm round cushion 15 cm, sinks to 13.5 cm"]
  expect tab.texts(css(".total")) == ["Seat height 13.5 cm 5.3 in"]
  expect drawn_seat(tab) == ["firm_cushion"]
  expect tab.attribute(css("[data-side=side] [data-prop=firm_cushion] rect"), "height") == "135"
  expect try_it(tab, [:height]) == ["13.5 cm"]
  expect (tab.attribute(css(".dimension path"), "d") else "").contains(" L -290.0 -135.0 ")
  expect tab.is_visible("All on the floor mat")
}

test "what isn't on the shelf isn't suggested" {
  tab = open_tab("/?step=shelf")
  for prop in ["Firm round cushion", "Low bench", "High bench", "Floor mat"] {
    tab.click("One fewer {prop}")
  }

  tab.click("Next: try a seat")
  expect try_it(tab, [:layers])
    == ["Folded blanket 4 cm, sinks to 2.8 cm", "Soft round cushion 17 cm, sinks to 11.1 cm"]
  expect tab.texts(css(".total")) == ["Seat height 13.9 cm 5.5 in"]
  expect drawn_seat(tab) == ["blanket", "soft_cushion"]
  expect not tab.is_visible("All on the floor mat") and tab.count(css("[data-prop=mat]")) == 0
}

test "a short sitter with a hurt knee gets a chair and a footrest" {
  tab = open_tab("/")
  tab.type("Thigh", "360")
  tab.type("Shin", "400")
  tab.type("Knee injury", "Hurts past a right angle")
  tab.visit("/?step=sit")
  expect try_it(tab, [:layers]) == ["Chair 45 cm", "Cork block under each foot 7.5 cm"]
  expect tab.texts(css(".total")) == ["Seat height 45 cm 17.7 in"]
  expect tab.count(css("[data-side=front] .support [data-prop=block]")) == 2
}

test "ticked pain outlasts its cushion and a reload, and is sent about the setup that hurt" {
  tab = open_tab("/?step=sit")
  expect tab.count(css(".standing button")) == 4
  tab.click("Sharp pain")
  tab.click("Knee")
  expect tab.count(css(".standing button")) == 0
  go_to(tab, "The shelf")
  tab.click("One fewer Firm round cushion")
  tab.reload()
  go_to(tab, "Try it")
  expect tab.is_checked("Sharp pain") and tab.is_checked("Knee")
  expect try_it(tab, [:title]) == ["Try 1 · Burmese"]
  expect try_it(tab, [:layers]) == ["Firm round cushion 15 cm, sinks to 13.5 cm"]
  tab.click(send)
  expect tries(tab) == ["1. Burmese, 13.5 cm"]
  expect tab.texts(css(".standing"))[..4] == List<Text>.filled(4, "Ruled out by sharp knee pain")
  expect try_it(tab, [:heading]) == ["Sit on a chair"]
}

test "there's no card while pain is ticked, and taking it back leaves no report" {
  tab = open_tab("/?step=sit")
  answer(tab, [])
  tab.click("It feels different now")
  tab.click("An ache")
  go_to(tab, "Your seat")
  expect tab.count(css(".arrangement")) == 0
  tab.click("Back to your answer")
  expect tab.is_checked("An ache")
  tab.click("No pain")
  expect tab.count(css(".standing button")) == 4 and tab.count(css(".entry")) == 1
  go_to(tab, "Your seat")
  expect tab.texts(css(".arrangement h2"))[0] == "Burmese"
}

test "taking pain back keeps the other answers, unless the setup has changed meanwhile" {
  height = each("150", "160")
  tab = open_tab("/?step=sit")
  for choice in ["It slumps", "An ache"] { tab.click(choice) }
  expect tab.is_focused("An ache") and tab.is_visible("Finish your answer first")
  resize(tab, "Firm round cushion", height)
  go_to(tab, "Try it")
  tab.click("No pain")
  expect tab.is_checked("It slumps") == (height == "150") and tab.is_focused("No pain")
}

test "a setup that's been ruled out since its pain was ticked comes with no directions to sit" {
  tab = open_tab("/?step=sit")
  tab.click("An ache")
  expect tab.count(css(".caption")) == 1
  open_tab("/").type("Knee injury", "Hurts fully folded")
  expect tab.count(css(".caption")) == 0 and tab.is_checked("An ache")
}

test "a knee that hurts past a right angle gets a low chair only once it's built up" {
  tab = open_tab("/")
  tab.type("Thigh", "500")
  tab.type("Shin", "600")
  tab.type("Knee injury", "Hurts past a right angle")
  resize(tab, "Chair", "400")
  for prop in ["Folded blanket", "Flat cushion"] {
    for _ in 0..2 { tab.click("One fewer {prop}") }
  }

  // The bare chair bends the knee by over 101 degrees, and one cushion leaves over 96.
  for _ in 0..2 {
    go_to(tab, "Try it")
    expect try_it(tab, [:heading]) == ["Nothing on the shelf will do"]
    go_to(tab, "The shelf")
    tab.click("One more Flat cushion")
  }

  go_to(tab, "Try it")
  expect drawn_seat(tab) == ["chair", "flat_cushion", "flat_cushion"]
  expect try_it(tab, [:height]) == ["49 cm"]
}
