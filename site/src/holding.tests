import test_tabs { BrowserTab, css, open_tab }
import ./helpers {
  SetupPart, answer, count, forget, go_to, hall_of, holdings, name_shown, open_hall, open_sitter,
  save_hall, saved_hall, take_props, tries, try_it,
}

with test_tabs

const cushion_and_mat = "The firm round cushion and the floor mat"
const with_the_mat: List<SetupPart> = [:heading, :height, :props, :mat]

// A tab for Ann and one for Ben, who have both found the first try comfortable.
fn both_at_ease() -> (BrowserTab, BrowserTab) {
  anns = open_hall(hall_of(["Ben", "Ann"]), "/?step=sit")
  bens = open_tab("/")
  open_sitter(bens, "Ben", "Try it")
  for tab in [anns, bens] {
    answer(tab, [])
    tab.reload()
    go_to(tab, "Your seat")
  }

  expect [anns, bens].map(name_shown) == ["Ann", "Ben"]
  (anns, bens)
}

test "props that are taken are the holder's alone, until they're exchanged" {
  tab = open_hall(hall_of(["Ben", "Ann"]), "/?step=sit")
  answer(tab, [])
  expect holdings(tab) == ["Nothing", "Nothing"]
  take_props(tab)
  expect tab.texts(css(".held p")) == ["You have the firm round cushion and the floor mat."]
  expect tab.is_disabled("Take these props for every day")
  go_to(tab, "Try it")
  expect try_it(tab, with_the_mat)
    == ["This one fits", "13.5 cm", "Firm round cushion", "All on the floor mat"]
  open_sitter(tab, "Ben", "Try it")
  expect try_it(tab, with_the_mat)
    == ["Sit Burmese style", "13.9 cm", "Folded blanket", "Soft round cushion"]
  open_sitter(tab, "Ann", "Your seat")
  take_props(tab, seat: "for long days")
  expect holdings(tab) == ["The low bench and the floor mat", "Nothing"]
  open_sitter(tab, "Ben", "Try it")
  tab.click("No, I didn’t")
  expect try_it(tab, with_the_mat) == ["Sit Burmese style", "13.5 cm", "Firm round cushion"]
}

test "the printed card has the sitter's name, and no buttons" {
  tab = open_hall(hall_of(["Ann"]), "/?step=sit")
  answer(tab, [])
  take_props(tab)
  buttons = ["Put them back", "Take these props for long days", "Rename this sitter", "New sitter"]
  expect buttons.all(button => tab.is_visible(button))
  tab.set_printing(true)
  expect tab.is_visible("Ann") and tab.is_visible("Burmese")
  expect not buttons.any(button => tab.is_visible(button))
}

test "props stay held once their seat has ached, until their holder is forgotten" {
  tab = open_hall(hall_of(["Ann", "Ben"]), "/?step=sit")
  answer(tab, ["They hover"])
  open_sitter(tab, "Ann", "Try it")
  answer(tab, ["They hover"])
  expect tab.is_visible("Put a folded blanket under each knee")
  answer(tab, [])
  take_props(tab)
  open_sitter(tab, "Ben", "Try it")
  tab.click("No, I didn’t")
  props = try_it(tab, [:props])
  expect not props.is_empty() and not props.any(line => line.contains("blanket"))
  open_sitter(tab, "Ann", "Try it")
  tab.click("It feels different now")
  answer(tab, ["An ache", "Knee"])
  expect tries(tab, [:fate])[0] == "Won’t be offered again"
  go_to(tab, "Your seat")
  expect tab.is_visible("No seat yet") and tab.is_visible("Put them back")
  expect holdings(tab) == ["The firm round cushion, 2 folded blankets and the floor mat", "Nothing"]
  forget(tab, "Ann")
  go_to(tab, "Try it")
  expect tries(tab, [:verdict]) == [] and name_shown(tab) == ""
  open_sitter(tab, "Ben", "Try it")
  tab.click("No, I didn’t")
  expect tries(tab, [:verdict]) == ["Knees hovered"]
  expect try_it(tab, [:props, :mat])
    == ["Firm round cushion", "Folded blanket under each knee", "All on the floor mat"]
}

test "the later of two tabs that go for the last of a prop is refused, and keeps what it held" {
  (anns, bens) = both_at_ease()
  has_bench = each(false, true)
  if has_bench { take_props(bens, seat: "for long days") }
  before = saved_hall(bens)
  take_props(anns)
  after = saved_hall(anns)
  save_hall(bens, before)
  save_hall(bens, after, is_heard: false)
  take_props(bens)
  expect bens.has_text(
    css(".toast"),
    "Those props couldn’t be taken. Ann has the firm round cushion.",
  )
  expect holdings(bens)
    == if has_bench {
      ["The firm round cushion", "The low bench and the floor mat"]
    } else {
      [cushion_and_mat, "Nothing"]
    }
}

test "props that were taken but not saved give way to another tab's, and don't come back" {
  (anns, bens) = both_at_ease()
  bens.set_storage_full(true)
  take_props(bens)
  bens.set_storage_full(false)
  take_props(anns)
  expect bens.has_text(css(".toast"), "Ann has the firm round cushion.")
  expect holdings(bens) == [cushion_and_mat, "Nothing"]
  anns.click("Put them back")
  expect holdings(bens) == ["Nothing", "Nothing"]
}

test "the list puts back one sitter's props, or after a question everyone's" {
  (anns, bens) = both_at_ease()
  take_props(bens, seat: "for long days")
  take_props(anns)
  expect holdings(anns) == ["The firm round cushion", "The low bench and the floor mat"]
  anns.click("Put them back for Ben")
  expect holdings(anns) == ["The firm round cushion", "Nothing"]

  // The mat is free now, so taking the same seat again adds it.
  take_props(anns)
  expect holdings(anns) == [cushion_and_mat, "Nothing"]
  for control in ["Put everything back", "Cancel"] { anns.click(control) }
  expect holdings(anns) == [cushion_and_mat, "Nothing"]
  for control in ["Put everything back", "Put it all back"] { anns.click(control) }
  expect holdings(anns) == ["Nothing", "Nothing"] and anns.is_disabled("Put everything back")
}

const kept_seat_is_in_use =
  "Your kept seat needs props that are in use. Ann has the firm round cushion."

fn card(tab: BrowserTab) -> List<Text> { tab.texts(css(".arrangement :is(.name, .verdict)")) }

fn shortage(tab: BrowserTab) -> List<Text> { tab.texts(css(".shortage")) }

test "a kept seat gives way to a stand-in while its props are held, and then returns" {
  (anns, bens) = both_at_ease()
  bens.click("Try the seat for long days")
  answer(bens, [])
  take_props(anns)
  expect shortage(bens) == [kept_seat_is_in_use] and shortage(anns) == []
  go_to(bens, "Your seat")
  expect shortage(bens) == [kept_seat_is_in_use]
    and card(bens) == [
      "Low bench",
      "When you tried it: comfortable.",
      "Folded blanket",
      "Soft round cushion",
      "You haven’t tried this one yet.",
    ]
  anns.click("Put them back")
  expect shortage(bens) == [] and card(bens)[0] == "Firm round cushion"
  expect bens.texts(css(".arrangement h2"))[0] == "Burmese"
}

test "a kept seat that's replaced while it's in use doesn't return" {
  (anns, bens) = both_at_ease()
  take_props(anns)
  expect bens.is_visible("Your seat is in use") and shortage(bens) == [kept_seat_is_in_use]
  bens.click("Try a seat")
  bens.click("Try On a chair")
  answer(bens, [])
  bens.click("See your seat")
  expect shortage(bens) == []
  anns.click("Put them back")
  expect card(bens)[0] == "Chair"
}

test "nobody is blamed for a seat that an injury rules out too" {
  (anns, bens) = both_at_ease()
  take_props(anns)
  go_to(bens, "Your legs")
  bens.type("Knee injury", each("Hurts fully folded", "Hurts even on a chair"))
  go_to(bens, "Your seat")
  expect bens.is_visible("Your seat can’t be offered any more") and shortage(bens) == []
}

test "someone who needs the only chair is told who has it, and gets one once there are more" {
  tab = open_hall(hall_of(["Ben", "Ann"]), "/")
  tab.type("Knee injury", "Hurts fully folded")
  go_to(tab, "Try it")
  answer(tab, [])
  take_props(tab)
  expect holdings(tab) == ["The chair", "Nothing"]
  open_sitter(tab, "Ben", "Your legs")
  tab.type("Knee injury", "Hurts fully folded")
  for step in ["Try it", "Your seat"] {
    go_to(tab, step)
    expect tab.count(css(".recipe")) == 0
      and shortage(tab)
        == ["Every setup that would suit you needs props that are in use. Ann has the chair."]
  }

  count(tab, "Chair", "12")
  go_to(tab, "Try it")
  expect try_it(tab, with_the_mat) == ["Sit on a chair", "45 cm", "Chair"] and shortage(tab) == []
}
