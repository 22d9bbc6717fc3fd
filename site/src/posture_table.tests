import test_tabs { BrowserTab, css, open_tab }
import ./helpers { answer, go_to, try_it }

with test_tabs

fn standings(tab: BrowserTab) -> List<Text> { tab.texts(css(".standing")) }

test "the table gives each posture's bends" {
  tab = open_tab("/?step=sit")
  expect tab.texts(css("tbody b"))
    == ["Burmese", "Cross-legged", "Kneeling on cushions", "Kneeling on a bench", "On a chair"]
  expect tab.texts(css(".degrees")).join(" ")
    == "40° 150° 115° 20° 25° 150° 115° 20° 55° 150° 65° 5° 55° 150° 65° 5° 5° 90° 90° 10°"
  chair_knee = css("tbody tr:nth-child(5) > :nth-child(3) .track span")
  expect (tab.attribute(chair_knee, "style") else "").contains("width: 60%")
}

test "another posture can be asked for" {
  tab = open_tab("/?step=sit")
  tab.click("It slumps")
  tab.click("Try Kneeling on a bench")
  expect try_it(tab, [:layers]) == ["Low bench 16 cm"]
  expect tab.is_visible("Do your ankles reach the floor?") and not tab.is_checked("It slumps")
  expect standings(tab) == ["Try this", "Try this", "Try this", "Shown above", "Try this"]
  answer(tab, ["They hover"])
  expect try_it(tab, [:heading]) == ["Put a rolled towel under your ankles"]
  expect tab.is_visible("Do your ankles reach their support?")
}

test "each posture that's ruled out says why, and marks the bend that's too far" {
  tab = open_tab("/")
  tab.type("Ankle injury", "Hurts fully pointed")
  tab.visit("/?step=sit")
  tab.click("Try Cross-legged")
  answer(tab, ["Sharp pain", "Hip"])
  injured = "Ruled out by your ankle injury"
  expect standings(tab) == [injured, "Ruled out by sharp hip pain", injured, injured, "Shown above"]
  expect tab.texts(css(".too-far")) == ["40°", "115°", "115°", "55°", "55°"]
}

test "with every posture ruled out, nothing is drawn and the sitter is sent for help" {
  tab = open_tab("/?step=sit")
  tab.click("Try On a chair")
  answer(tab, ["Sharp pain", "Knee"])
  expect try_it(tab, [:heading]) == ["No seat here is safe to suggest"]
  expect tab.count(css(".recipe")) == 0 and tab.count(css(".standing button")) == 0
}

test "a shelf with nothing safe on it says so" {
  tab = open_tab("/")
  tab.type("Knee injury", "Hurts past a right angle")
  tab.click("Next: the shelf")
  tab.click("One fewer Chair")
  tab.click("Next: try a seat")
  expect try_it(tab, [:heading]) == ["Nothing on the shelf will do"]
  expect standings(tab).last() == "Nothing suitable on the shelf"
}

test "a knee that hurts fully folded leaves only the chair, for long days too" {
  tab = open_tab("/")
  tab.type("Knee injury", "Hurts fully folded")
  go_to(tab, "Try it")
  expect standings(tab) == List<Text>.filled(4, "Ruled out by your knee injury") + ["Shown above"]
  expect tab.texts(css("tbody tr:nth-child(2) .degrees"))[1] == "150°"
  answer(tab, [])
  go_to(tab, "Your seat")
  expect tab.texts(css(".arrangement h2")) == ["On a chair", "On a chair"]
}

test "an ankle that hurts fully pointed leaves cross-legged open" {
  tab = open_tab("/")
  tab.type("Ankle injury", "Hurts fully pointed")
  go_to(tab, "Try it")
  expect standings(tab)[1] == "Try this"
}
