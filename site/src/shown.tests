// A setup that's on screen, and gives way to another before it's been answered for.
import test_tabs { BrowserTab, css, open_tab }
import ./helpers { answer, count, go_to, holdings, open_hall, open_sitter, take_props }

with test_tabs

const yes = "Yes, I sat on it"
const no = "No, I didn’t"
const question = "Did you sit on this one?"

fn on_screen(tab: BrowserTab) -> List<Text> {
  go_to(tab, "Try it")
  tab.texts(css(".sitting :is(h2, .dimension, .recipe .name)"))
}

fn tries(tab: BrowserTab) -> List<Text> { tab.texts(css(".entry :is(h3, .felt, .fate)")) }

fn ann_on_the_low_bench() -> BrowserTab {
  tab = open_hall(["Ben", "Ann"], "/?step=sit")
  tab.click("Try Kneeling on a bench")
  expect on_screen(tab) == ["Kneel on a bench", "16 cm", "Low bench"]
  tab
}

fn ben_takes(tab: BrowserTab, posture: Str) {
  open_sitter(tab, "Ben", "Try it")
  if tab.is_visible("Try {posture}") { tab.click("Try {posture}") }
  answer(tab, [])
  take_props(tab)
}

test "an ache goes to the bench that was sat on, though someone has taken it since" {
  (anns, bens) = (ann_on_the_low_bench(), open_tab("/"))
  ben_takes(bens, "Kneeling on a bench")
  for _ in 0..2 {
    expect on_screen(anns) == [question, "16 cm", "Low bench"]
    anns.reload()
  }

  anns.click(yes)
  answer(anns, ["An ache", "Knee"])
  expect tries(anns)
    == ["1. Kneeling on a bench, 16 cm", "An ache in the knee", "Won’t be offered again"]
  expect holdings(bens) == ["Nothing", "The low bench and the floor mat"]
  if anns.is_visible("Try Kneeling on a bench") { anns.click("Try Kneeling on a bench") }
  expect on_screen(anns)[1..] == ["20 cm", "High bench"]
  bens.click("Put them back for Ben")
  if anns.is_visible(no) { anns.click(no) }
  expect on_screen(anns)[1..] != ["16 cm", "Low bench"]
}

test "the question waits while another sitter uses the tab, and a no records nothing" {
  tab = ann_on_the_low_bench()
  ben_takes(tab, "Kneeling on a bench")
  open_sitter(tab, "Ann", "Try it")
  expect on_screen(tab) == [question, "16 cm", "Low bench"]
  saved = tab.stored(:unsent, "hall")
  tab.click(no)
  for _ in 0..2 {
    expect on_screen(tab) == ["Kneel on a bench", "20 cm", "High bench"] and tries(tab) == []
    expect tab.texts(css(".eyebrow")) == ["Try 1 · Kneeling on a bench"]
    tab.reload()
  }

  expect tab.stored(:unsent, "hall") == saved
}

test "nothing is asked when it's other props that are taken" {
  tab = ann_on_the_low_bench()
  ben_takes(tab, "On a chair")
  open_sitter(tab, "Ann", "Try it")
  expect on_screen(tab) == ["Kneel on a bench", "16 cm", "Low bench"]
}

test "props that are put back bring the question, and the sitter's own count doesn't" {
  stand_in: List<Text> = ["13.9 cm", "Folded blanket", "Soft round cushion"]
  tab = open_hall(["Ann", "Ben"], "/")
  ben_takes(tab, "Burmese")
  open_sitter(tab, "Ann", "Try it")
  expect on_screen(tab)[1..] == stand_in
  for control in ["The hall", "Put them back for Ben"] { tab.click(control) }
  expect on_screen(tab)[0] == question and on_screen(tab)[1..] == stand_in
  tab.click(no)
  expect on_screen(tab) == ["Sit Burmese style", "13.5 cm", "Firm round cushion"]
  count(tab, "Firm round cushion", "0")
  expect on_screen(tab)[0] == "Sit Burmese style" and on_screen(tab)[1..] == stand_in
}

test "it's asked even if nothing is left to suggest, and the answer takes no props" {
  (anns, bens) = (open_hall(["Ben", "Ann"], "/"), open_tab("/"))
  anns.type("Knee injury", "Hurts fully folded")
  expect on_screen(anns) == ["Sit on a chair", "45 cm", "Chair"]
  ben_takes(bens, "On a chair")
  expect on_screen(anns) == [question, "45 cm", "Chair"]
  anns.click(yes)
  answer(anns, [])
  expect tries(anns) == ["1. On a chair, 45 cm", "Comfortable", "Not open to you now"]
  go_to(anns, "Your seat")
  expect anns.count(css(".arrangement")) == 0 and holdings(bens) == ["Nothing", "The chair"]
  bens.click("Put them back for Ben")
  expect anns.texts(css(".arrangement:first-child .name")) == ["Chair"]
}
