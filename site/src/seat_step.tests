import test_tabs { BrowserTab, css, open_tab }
import ./figure
import ./hall { Hall }
import ./helpers {
  all_well, answer, go_to, on_chair, on_cushion, open_hall, setup, shelf_of, sit, tries, try_it,
}
import ./props { Prop, Stock }
import ./trials { Answers }

with test_tabs

const sharing = "The two seats share a prop, so take one apart to build the other."

fn seated() -> BrowserTab {
  tab = open_tab("/?step=sit")
  answer(tab, ["It slumps"])
  answer(tab, [])
  tab.click("See your seat")
  tab
}

fn postures(tab: BrowserTab) -> List<Text> { tab.texts(css(".arrangement h2")) }

test "there's no card until a seat is found" {
  tab = open_tab("/?step=seat")
  expect tab.is_visible("No seat yet")
  tab.click("Try a seat")
  expect tab.is_visible("Sit Burmese style")
}

test "the card has the seat that was comfortable, and a different one for long days" {
  tab = seated()
  tab.reload()
  expect postures(tab) == ["Burmese", "Kneeling on a bench"]
  expect tab.texts(css(".recipe li")) == [
    "Folded blanket 4 cm, sinks to 2.8 cm",
    "Firm round cushion 15 cm, sinks to 13.5 cm",
    "Low bench 16 cm",
  ]
  expect tab.texts(css(".dimension")) == ["16.3 cm", "16 cm"]
  expect tab.texts(css(".verdict"))
    == ["When you tried it: comfortable.", "You haven’t tried this one yet."]
  expect tab.texts(css(".fitted-to"))
    == ["Fitted to a 43 cm thigh, a 49 cm shin and a knee lift of 14 cm."]
}

test "a try and the card both list and draw the hall's own sizes" {
  var fitting = Fitting()
  fitting.shelf.set(:blanket, Stock { count: 1, thickness: 50, sink: 50 })
  fitting.shelf.set(:firm_cushion, Stock { count: 1, thickness: 180, sink: 20 })
  fitting.shelf.set(:knee_cushion, Stock { count: 2, thickness: 100, sink: 40 })
  sit(edit fitting, setup(:burmese, [:blanket, :firm_cushion], support: :knee_cushion), all_well)
  tab = open_hall(Hall(fitting), each("/?step=sit", "/?step=seat"))
  expect tab.texts(css(".recipe li"))[..3] == [
    "Folded blanket 5 cm, sinks to 2.5 cm",
    "Firm round cushion 18 cm, sinks to 14.4 cm",
    "Knee cushion under each knee 10 cm, sinks to 6 cm",
  ]
  expect tab.texts(css(".total"))[0] == "Seat height 16.9 cm 6.7 in"
  expect tab.texts(css(".dimension"))[0] == "16.9 cm"
  cushion = css(".drawing [data-side=side] [data-prop=firm_cushion] rect")
  expect tab.attribute(cushion, "height") == "144"
}

test "the card names a joint that had sharp pain, and its second seat spares it" {
  tab = open_tab("/?step=sit")
  answer(tab, ["Sharp pain", "Knee"])
  answer(tab, [])
  tab.click("See your seat")
  expect postures(tab) == ["On a chair", "On a chair"]
  expect tab.texts(css(".fitted-to"))[0].ends_with(" Go gently with your knee.")
}

test "a comfortable alternative stays the alternative, unless it's made the everyday seat" {
  tab = seated()
  tab.click("Try the seat for long days")
  answer(tab, [])
  tab.click("See your seat")
  expect postures(tab) == ["Burmese", "Kneeling on a bench"]
  tab.back()
  tab.click("Make this my everyday seat")
  expect postures(tab) == ["Kneeling on a bench", "Burmese"]
  expect tab.texts(css(".dimension")) == ["16 cm", "16.3 cm"]
}

test "sharp pain in the alternative takes away a seat that bends the joint as far" {
  tab = seated()
  tab.click("Try the seat for long days")
  answer(tab, ["Sharp pain", "Knee"])
  tab.visit("/?step=seat")
  expect tab.is_visible("Your seat can’t be offered any more") and postures(tab) == []
}

test "a seat that turns out to hurt leaves the card" {
  tab = seated()
  tab.click("Try the seat for every day")
  answer(tab, ["An ache", "Hip"])
  tab.visit("/?step=seat")
  expect tab.is_visible("No seat yet")
}

test "a seat can still be reported on after the measurements have changed" {
  tab = seated()
  tab.visit("/")
  tab.type("Thigh", "300")
  tab.type("Knee lift", "0")
  tab.visit("/?step=sit")
  tab.click("Try On a chair")
  answer(tab, ["It slumps"])
  tab.visit("/?step=seat")
  tab.click("Try the seat for every day")
  expect tab.texts(css(".total")) == ["Seat height 16.3 cm 6.4 in"]
}

test "a seat that stops feeling right can be answered for again" {
  tab = open_tab("/?step=sit")
  answer(tab, [])
  tab.click("It feels different now")
  answer(tab, ["One is numb"])
  expect try_it(tab, [:heading]) == ["Add a folded blanket to the seat"]
}

test "the card names a hurt joint, and says when there's no second seat" {
  tab = open_tab("/")
  tab.type("Knee injury", "Hurts past a right angle")
  tab.visit("/?step=shelf")
  for prop in ["Folded blanket", "Flat cushion", "Cork block"] {
    for _ in 0..2 { tab.click("One fewer {prop}") }
  }

  tab.click("One fewer Firm round cushion")
  tab.click("Next: try a seat")
  answer(tab, [])
  tab.click("See your seat")
  expect postures(tab) == ["On a chair"] and tab.is_visible("Stand and walk between sittings")
  expect tab.texts(css(".fitted-to"))[0].ends_with(" Go gently with your knee.")
}

test "the card says when the two seats can't both be built at once" {
  tab = seated()
  expect not tab.is_visible(sharing)
  tab.visit("/?step=shelf")
  for prop in ["Low bench", "High bench", "Chair", "Soft round cushion"] {
    tab.click("One fewer {prop}")
  }

  tab.visit("/?step=seat")
  expect postures(tab) == ["Burmese", "Kneeling on cushions"] and tab.is_visible(sharing)
}

test "what's under the knees counts as shared, unless the shelf has enough for both seats" {
  blankets = each(2, 3)
  var fitting =
    Fitting(shelf: shelf_of([Prop.firm_cushion, :chair] + List.filled(blankets, Prop.blanket)))
  sit(edit fitting, setup(:burmese, [:firm_cushion], support: :blanket), all_well)
  sit(edit fitting, setup(:chair, [:chair], support: :blanket), all_well)
  tab = open_hall(Hall(fitting), "/?step=seat")
  expect tab.texts(css(".recipe .name")) == [
    "Firm round cushion",
    "Folded blanket under each knee",
    "Chair",
    "Folded blanket under your feet",
  ]
  expect tab.is_visible(sharing) == (blankets == 2)
}

test "a second seat that proved comfortable is preferred to one that's untried" {
  tab = seated()
  tab.back()
  tab.click("Try On a chair")
  answer(tab, [])
  tab.click("See your seat")
  expect postures(tab) == ["Burmese", "On a chair"]
}

test "a comfortable seat is drawn upright, even after a slump in a like posture" {
  tab = seated()
  tab.back()
  tab.click("Try Cross-legged")
  tab.click("It slumps")
  expect tab.count(css(".plumb")) == 1
  answer(tab, ["It slumps"])
  tab.visit("/?step=seat")
  expect postures(tab)[0] == "Burmese" and tab.count(css(".plumb")) == 0
}

test "a hurt knee isn't sent home with a footrest that folds it past its limit" {
  // On the cushion, these knees would be 16.5 cm above the hips, and bent by 109 degrees.
  var fitting = Fitting(shelf: shelf_of([:chair, :firm_cushion]))
  fitting.profile.body = figure.Body { thigh: 500, shin: 580 }
  fitting.profile.set_injury(:knee, :moderate)
  sit(edit fitting, on_chair, all_well)
  tab = open_hall(Hall(fitting), "/?step=seat")
  expect tab.texts(css(".recipe .name")) == ["Chair"]
  expect tab.is_visible("Stand and walk between sittings")
}

test "the card quotes what was said of its own seat, and not of other props as high" {
  var fitting = Fitting()
  sit(edit fitting, on_cushion, all_well)
  sit(edit fitting, setup(:burmese, [:blanket, :soft_cushion]), Answers {
    ..all_well,
    is_numb: true,
  })

  tab = open_hall(Hall(fitting), "/?step=seat")
  expect tab.texts(css(".recipe .name"))[0] == "Firm round cushion"
  expect tab.texts(css(".verdict"))[0] == "When you tried it: comfortable."
  expect tab.count(css(".tingle")) == 0
}

test "whatever was tried since, the card's verdict is the latest on the props that it lists" {
  others = [
    on_cushion,
    setup(:burmese, [:blanket, :soft_cushion]),
    setup(:cross_legged, [:firm_cushion]),
  ]
  var fitting = Fitting(), expected = "comfortable"
  sit(edit fitting, on_cushion, all_well)
  for (answers, verdict) in [
    (Answers { ..all_well, slumps: true }, "back slumped"),
    (Answers { ..all_well, is_numb: true }, "a foot went numb"),
  ] {
    sat_on = others[each(0..3)]
    sit(edit fitting, sat_on, answers)
    if sat_on == on_cushion { expected = verdict }
  }

  fitting.profile.kept = on_cushion
  tab = open_hall(Hall(fitting), "/?step=seat")
  expect tab.texts(css(".verdict"))[0] == "When you tried it: {expected}."
}

// Burmese and the low bench were both comfortable, and then Burmese ached.
fn standing_in() -> BrowserTab {
  tab = open_tab("/?step=sit")
  answer(tab, [])
  tab.click("Try Kneeling on a bench")
  answer(tab, [])
  go_to(tab, "Your seat")
  tab.click("Try the seat for every day")
  answer(tab, ["An ache", "Knee"])
  tab
}

test "another comfortable setup stands in for a seat that aches, while it's on the shelf" {
  tab = standing_in()
  go_to(tab, "Your seat")
  expect tab.texts(css(".arrangement:first-child :is(.name, .verdict)"))
    == ["Low bench", "When you tried it: comfortable."]
  go_to(tab, "The shelf")
  tab.click("One fewer Low bench")
  go_to(tab, "Your seat")
  expect postures(tab) == []
}

test "the next comfortable try replaces a stand-in, unless the stand-in has been kept" {
  is_kept = each(false, true)
  tab = standing_in()
  expect tries(tab, [:fate])[1] == "Your seat, for now"
  if is_kept { tab.click("Keep try 2") }
  go_to(tab, "Try it")
  tab.click("Try On a chair")
  answer(tab, [])
  tab.click("See your seat")
  expect postures(tab)[0] == if is_kept { "Kneeling on a bench" } else { "On a chair" }
}

test "a try that's kept replaces a stand-in, even if it wasn't comfortable" {
  tab = standing_in()
  tab.click("Try On a chair")
  answer(tab, ["It slumps"])
  tab.click("Keep try 4")
  expect postures(tab)[0] == "On a chair"
}
