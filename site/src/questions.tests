import test_tabs { BrowserTab, css, open_tab }
import ./helpers { answer, send, tries, try_it }

with test_tabs

test "a slump gets one change, with the new height, and the questions start afresh" {
  tab = open_tab("/?step=sit")
  answer(tab, ["It slumps"])
  expect try_it(tab, [:heading]) == ["Add a folded blanket to the seat"]
  expect try_it(tab, [:why])[0].starts_with("You’ll sit 2.8 cm higher. With the hips further above")
  expect tab.texts(css(".total")) == ["Seat height 16.3 cm 6.4 in"]
  expect not tab.is_checked("It slumps")
    and tab.is_disabled(send)
    and tab.is_focused(css(".advice"))
}

test "the figure takes on each answer before it's sent" {
  tab = open_tab("/?step=sit")
  knee = css("[data-side=side] .knee circle")
  expect tab.attribute(knee, "cy") == "-53" and tab.count(css(".plumb, .tingle, .hollow")) == 0
  tab.click("They hover")
  expect tab.attribute(knee, "cy") == "-73" and tab.count(css(".hollow")) == 2
  tab.click("It slumps")
  tab.click("One is numb")
  expect tab.count(css(".plumb")) == 1 and tab.count(css(".tingle")) == 2
  tab.click("An ache")
  tab.click("Hip")
  expect tab.attribute(css("[data-side=side] .sore"), "cy") == "-221"
  tab.click("They rest")
  expect tab.attribute(knee, "cy") == "-53"
}

test "half an answer can't be sent, unless something hurts" {
  tab = open_tab("/?step=sit")
  tab.click("They rest")
  tab.click("Upright")
  expect tab.is_disabled(send) and tab.is_visible("Answer the first three to go on.")
  tab.click("An ache")
  tab.click(send)
  expect try_it(tab, [:heading]) == ["Add a folded blanket to the seat"]
}

test "sharp pain has to be placed, and says first what it will rule out" {
  tab = open_tab("/?step=sit")
  tab.click("Sharp pain")
  expect tab.is_disabled(send)
  tab.click("Knee")
  expect tab.texts(css(".consequence"))[0]
    .ends_with(": Burmese, Cross-legged, Kneeling on cushions, Kneeling on a bench.")
  tab.click(send)
  tab.reload()
  expect try_it(tab, [:title, :heading, :why]) == [
    "Try 2 · On a chair",
    "Sit on a chair",
    "Your last posture is ruled out now, so here is one that isn’t.",
  ]
}

test "sharp pain in two joints protects both, whichever was ticked last" {
  (first, second) = each(("Ankle", "Hip"), ("Hip", "Ankle"))
  tab = open_tab("/?step=sit")
  answer(tab, ["Sharp pain", first, second])
  (ankle, hip) = ("Ruled out by sharp ankle pain", "Ruled out by sharp hip pain")
  expect tab.texts(css(".standing")) == [ankle, hip, ankle, ankle, "Shown above"]
}

test "unticking one place, or calling an ache sharp, keeps the other places" {
  tab = open_tab("/?step=sit")
  answer(tab, ["An ache", "Ankle", "Knee", "Lower back", "Knee", "Elsewhere", "Sharp pain"])
  expect tries(tab, [:verdict]) == ["Sharp pain in the ankle and lower back"]
}

test "sharp pain has to be placed afresh once it's been taken back, or sent" {
  tab = open_tab("/?step=sit")
  for choice in ["Sharp pain", "Elsewhere", "No pain", "Sharp pain"] { tab.click(choice) }
  expect tab.is_disabled(send)
  answer(tab, ["Elsewhere"])
  tab.click("Sharp pain")
  expect tab.is_disabled(send)
}

test "sharp pain elsewhere rules out just that posture" {
  tab = open_tab("/?step=sit")
  tab.click("Sharp pain")
  tab.click("Elsewhere")
  expect tab.texts(css(".consequence"))[0].ends_with(": Burmese.")
  tab.click(send)
  expect try_it(tab, [:heading]) == ["Kneel on a bench"]
}

test "pain that's taken back before sending leaves no trace" {
  tab = open_tab("/?step=sit")
  for choice in ["Sharp pain", "Knee", "No pain"] { tab.click(choice) }
  expect tab.count(css(".sore")) == 0
  answer(tab, [])
  expect try_it(tab, [:heading]) == ["This one fits"]
}

test "a double click reports once" {
  tab = open_tab("/?step=sit")
  tab.click("An ache")
  tab.double_click(send)
  expect tab.texts(css(".total")) == ["Seat height 16.3 cm 6.4 in"]
}

test "pain reported in one tab takes the setup, and any half-given answers, from the other" {
  (first, second) = (open_tab("/?step=sit"), open_tab("/?step=sit"))
  first.click("It slumps")
  answer(second, ["An ache"])
  expect first.texts(css(".total")) == ["Seat height 16.3 cm 6.4 in"]
  expect not first.is_checked("It slumps")
}
