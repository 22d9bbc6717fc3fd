import test_tabs { BrowserTab, css, open_tab, role }
import ./helpers {
  SetupPart, answer, go_to, hall_of, holdings, name_shown, open_hall, open_sitter, rename, send,
  start_again, take_props, tries, try_it,
}

with test_tabs

const with_the_title: List<SetupPart> = [:title, :heading, :height, :props]

const first_try: List<Text> = [
  "Try 1 · Burmese", "Sit Burmese style", "13.5 cm", "Firm round cushion",
]

fn open_ann() -> BrowserTab { open_hall(hall_of(["Ben", "Ann"]), "/?step=sit") }

fn after_three_tries() -> BrowserTab {
  tab = open_ann()
  answer(tab, ["They hover", "It slumps"])
  answer(tab, ["They hover"])
  answer(tab, [])
  expect tries(tab)[0] == "3. Burmese, 18 cm"
  expect tries(tab, [:props])[0].ends_with("with a folded blanket under each knee")
  tab
}

test "a sitter whose hips have loosened starts again from their measurements" {
  tab = after_three_tries()
  go_to(tab, "Your legs")
  tab.type("Knee lift", "60")
  go_to(tab, "Try it")
  tab.click("Start again")
  expect tab.is_visible("Start Ann’s fitting again?")
  expect tab.has_text(css("dialog"), "clears their list of tries, their kept seat and anything")
  tab.click("Clear and start again")
  expect tab.is_focused(css("#advice"))
  for _ in 0..2 {
    go_to(tab, "Try it")
    expect tries(tab) == []
      and try_it(tab, with_the_title) == first_try
      and not tab.is_visible("Start again")
    go_to(tab, "Your seat")
    expect tab.is_visible("No seat yet")
    go_to(tab, "Your legs")
    expect name_shown(tab) == "Ann" and tab.value("Knee lift") == "60"
    tab.reload()
  }
}

test "nothing is cleared until it's confirmed, and a sitter with no tries can't start again" {
  tab = after_three_tries()
  saved = tab.stored(:unsent, "hall")
  tab.click("Start again")
  expect tab.stored(:unsent, "hall") == saved
  if each(true, false) { tab.click("Cancel") } else { tab.press("escape") }
  expect tries(tab).size == 3 and tab.stored(:unsent, "hall") == saved
  go_to(tab, "Your seat")
  expect tab.texts(css(".dimension"))[0] == "18 cm"
  open_sitter(tab, "Ben", "Try it")
  expect not tab.is_visible("Start again")
}

test "an old comfortable try neither stands in on the card nor is quoted there" {
  tab = open_ann()
  answer(tab, [])
  tab.click("Try Kneeling on a bench")
  answer(tab, [])
  expect tries(tab, [:props]) == ["Low bench", "Firm round cushion"]
  start_again(tab)
  go_to(tab, "Your seat")
  expect tab.count(css(".arrangement")) == 0
  go_to(tab, "Try it")
  answer(tab, [])
  expect tries(tab) == ["1. Burmese, 13.5 cm"]
  go_to(tab, "Your seat")
  expect tab.texts(css(".arrangement :is(h2, .recipe .name, .verdict)")) == [
    "Burmese", "Firm round cushion", "When you tried it: comfortable.",
    "Kneeling on a bench", "Low bench", "You haven’t tried this one yet.",
  ]
}

test "what was asked for is cleared, and a sitter can start again twice" {
  tab = open_ann()
  answer(tab, ["They hover"])
  tab.click("Try On a chair")
  start_again(tab)
  expect try_it(tab, with_the_title) == first_try
  answer(tab, ["They hover"])
  expect try_it(tab, [:title, :heading])
    == ["Try 2 · Burmese", "Put a folded blanket under each knee"]
  start_again(tab)
  expect try_it(tab, with_the_title) == first_try
}

test "held props stay held, and another sitter's fitting is left alone" {
  tab = open_ann()
  answer(tab, [])
  take_props(tab)
  open_sitter(tab, "Ben", "Try it")
  expect try_it(tab, [:height, :props]) == ["13.9 cm", "Folded blanket", "Soft round cushion"]
  answer(tab, ["They hover"])
  open_sitter(tab, "Ann", "Try it")
  start_again(tab)
  expect try_it(tab, with_the_title) == first_try
  expect holdings(tab) == ["The firm round cushion and the floor mat", "Nothing"]
  open_sitter(tab, "Ben", "Try it")
  expect tries(tab) == ["1. Burmese, 13.9 cm"]
  expect try_it(tab, [:heading, :height]) == ["Swap the folded blanket for a cork block", "18.6 cm"]
}

test "an injury is still stated after starting again" {
  tab = open_ann()
  go_to(tab, "Your legs")
  tab.type("Knee injury", "Hurts fully folded")
  go_to(tab, "Try it")
  answer(tab, ["It slumps"])
  expect try_it(tab, [:heading, :height]) == ["Add a folded blanket to the seat", "47.8 cm"]
  start_again(tab)
  expect try_it(tab, with_the_title) == ["Try 1 · On a chair", "Sit on a chair", "45 cm", "Chair"]
  go_to(tab, "Your legs")
  expect tab.value("Knee injury") == "deep"
}

test "the card in the sitter's other tab gives way" {
  tab = open_ann()
  answer(tab, [])
  card = open_tab("/?step=seat")
  expect name_shown(card) == "Ann" and card.count(css(".arrangement")) == 2
  start_again(tab)
  expect card.is_visible("No seat yet") and card.count(css(".arrangement")) == 0
}

test "a setup that ached leaves the list, and still isn't offered" {
  tab = open_ann()
  answer(tab, ["An ache", "Hip"])
  tab.click("Start again")
  expect tab.has_text(css("dialog"), "whatever hurt stays ruled out")
  tab.click("Clear and start again")
  tab.reload()
  expect tries(tab) == [] and not tab.is_visible("Start again")
  expect try_it(tab, [:title, :heading, :height])
    == ["Try 1 · Burmese", "Sit Burmese style", "15.6 cm"]
}

test "the figure unlearns hovering knees, even if they came with an ache" {
  knee = css(".sitting [data-side=side] .knee circle")
  tab = open_ann()
  measured = tab.attribute(knee, "cy")
  answer(tab, ["It slumps"])
  tab.click("Try Cross-legged")
  answer(tab, ["They hover", "An ache"])
  tab.click("Repeat try 1")
  expect tab.attribute(knee, "cy") != measured
  start_again(tab)
  expect try_it(tab, with_the_title) == first_try and tab.attribute(knee, "cy") == measured
}

test "sharp pain still rules out its postures after starting again" {
  tab = open_ann()
  answer(tab, ["Sharp pain", "Knee"])
  for _ in 0..2 {
    start_again(tab)
    tab.reload()
    expect try_it(tab, with_the_title) == ["Try 1 · On a chair", "Sit on a chair", "45 cm", "Chair"]
    expect tab.count(css(".standing"), showing: "Ruled out by sharp knee pain") == 4
    answer(tab, [])
    expect tries(tab) == ["1. On a chair, 45 cm"] and tries(tab, [:verdict]) == ["Comfortable"]
  }

  go_to(tab, "Your seat")
  expect tab.has_text(css(".fitted-to"), "Go gently with your knee.")
}

test "ticked pain outlasts starting again, and is sent as the first try" {
  tab = open_ann()
  answer(tab, ["It slumps"])
  for choice in ["Sharp pain", "Knee"] { tab.click(choice) }
  start_again(tab)
  expect tries(tab) == [] and tab.is_checked("Sharp pain") and tab.is_checked("Knee")
  expect try_it(tab, [:title, :heading, :height])
    == ["Try 1 · Burmese", "Finish your answer first", "16.3 cm"]
  tab.click(send)
  expect tries(tab) == ["1. Burmese, 16.3 cm"] and try_it(tab, [:title]) == ["Try 2 · On a chair"]
}

test "painless answers that weren't sent are cleared, even if the setup stays the same" {
  tab = open_ann()
  answer(tab, ["It slumps"])
  for control in ["Repeat try 1", "They hover", "Start again", "Clear and start again"] {
    tab.click(control)
  }

  expect try_it(tab, with_the_title) == first_try and not tab.is_checked("They hover")
}

test "starting again that couldn't be saved is saved later, unless another tab adds a try" {
  (tab, other) = (open_ann(), open_tab("/?step=sit"))
  answer(tab, ["It slumps"])
  tab.set_storage_full(true)
  start_again(tab)
  expect tries(tab) == [] and tab.has_text(role(:alert), "couldn’t save")
  tab.set_storage_full(false)
  if each(true, false) {
    answer(tab, [])
    expect tries(other) == ["1. Burmese, 13.5 cm"] and tries(other, [:verdict]) == ["Comfortable"]
  } else {
    answer(other, [])
    expect tab.is_visible("Ann didn’t start again, since their fitting has changed in another tab.")
    expect tries(other) == ["2. Burmese, 16.3 cm", "1. Burmese, 13.5 cm"]
  }

  expect tries(tab) == tries(other) and not tab.screen().contains("couldn’t save")
}

test "pain that another tab reports while the question is open still counts" {
  (tab, other) = (open_ann(), open_tab("/?step=sit"))
  answer(tab, ["It slumps"])
  tab.click("Start again")
  answer(other, ["Sharp pain", "Knee"])
  tab.click("Clear and start again")
  for either in [tab, other] {
    expect tries(either) == [] and try_it(either, [:title]) == ["Try 1 · On a chair"]
  }
}

test "the table still marks the bends that sharp pain ruled out before starting again" {
  tab = open_tab("/?step=sit")
  rename(tab, "Ann")
  answer(tab, ["Sharp pain", "Knee"])
  start_again(tab)
  expect tab.texts(css(".too-far")) == ["150°", "150°", "150°", "150°"]
}

test "an untried seat on the card isn't drawn with a trouble from before starting again" {
  tab = open_tab("/?step=sit")
  rename(tab, "Ann")
  for choice in ["Try Kneeling on cushions", "They hover", "An ache"] { tab.click(choice) }
  expect tab.count(css(".hollow")) == 2
  tab.click(send)
  start_again(tab)
  expect try_it(tab, with_the_title) == first_try
  answer(tab, [])
  go_to(tab, "Your seat")
  expect tab.texts(css(".arrangement:last-child :is(.eyebrow, .name, .verdict)"))
    == ["For long days", "Low bench", "You haven’t tried this one yet."]
  expect tab.count(css(".hollow")) == 0
}
