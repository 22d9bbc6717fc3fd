import test_tabs { css, open_tab }

with test_tabs

test "each measurement is shown in both units, and on the figure" {
  tab = open_tab("/")
  tab.type("Thigh", "405")
  tab.type("Shin", "520")
  tab.type("Knee lift", "200")
  expect tab.texts(css(".reading")) == ["40.5 cm 15.9 in", "52 cm 20.5 in", "20 cm 7.9 in"]
  expect tab.texts(css(".dimension")) == ["40.5 cm", "52 cm", "20 cm"]
  expect tab.attribute(css("[data-side=side] .knee circle"), "cy") == "-520"

  // The middle of the knee is 5 cm above its underside.
  expect tab.attribute(css("[data-side=front] .knee circle"), "cy") == "-250"
}

test "the sliders' ends can all be chosen" {
  tab = open_tab("/")
  for slider in ["Thigh", "Shin", "Knee lift"] {
    for end in ["min", "max"] {
      limit = tab.attribute(slider, end) else panic("the slider has no end")
      tab.type(slider, limit)
      expect tab.value(slider) == limit
    }
  }

  expect tab.texts(css(".dimension")) == ["58 cm", "64 cm", "34 cm"]
}

test "measurements and injuries outlast a reload, and an injury can be taken back" {
  tab = open_tab("/")
  tab.type("Shin", "520")
  tab.type("Knee injury", "Hurts fully folded")
  tab.type("Hip injury", "Hurts at a right angle")
  tab.type("Hip injury", "No injury")
  tab.reload()
  expect tab.value("Shin") == "520"
  expect tab.texts(css("select.is-stated")).size == 1
  expect tab.value("Knee injury") == "deep"
}

const crossed = "Burmese, Cross-legged"
const folded = "Burmese, Kneeling on cushions, Kneeling on a bench"
const on_the_floor = "Burmese, Cross-legged, Kneeling on cushions, Kneeling on a bench"
const everything = "{on_the_floor}, On a chair"

test "each injury that can be stated says at once what it rules out" {
  (field, choice, ruled_out) = each(
    ("Ankle injury", "Hurts fully pointed", folded),
    ("Ankle injury", "Hurts turned a little", on_the_floor),
    ("Ankle injury", "Hurts even when flat", everything),
    ("Knee injury", "Hurts fully folded", on_the_floor),
    ("Knee injury", "Hurts past a right angle", on_the_floor),
    ("Knee injury", "Hurts even on a chair", everything),
    ("Hip injury", "Hurts bent or turned far", crossed),
    ("Hip injury", "Hurts at a right angle", "Burmese, Cross-legged, On a chair"),
    ("Hip injury", "Hurts even half bent", everything),
    ("Lower back injury", "Hurts when rounded", crossed),
    ("Lower back injury", "Hurts even on a chair", "Burmese, Cross-legged, On a chair"),
    ("Lower back injury", "Hurts however I sit", everything),
  )
  tab = open_tab("/")
  expect tab.count(css(".ruled-out")) == 0
  tab.type(field, choice)
  expect tab.texts(css(".ruled-out")) == ["That rules out: {ruled_out}."]
}
