// A setup that's on screen, and gives way to another before it's been answered for.
import test_tabs { BrowserTab, css, open_tab }
import ./helpers {
  add_sitter, answer, count, forget, go_to, hall_of, holdings, name_shown, open_hall, open_sitter,
  rename, resize, save_hall, send, start_again, take_props, tries, try_it,
}

with test_tabs

const yes = "Yes, I sat on it"
const no = "No, I didn’t"
const question = "Did you sit on this one?"

fn ann_on_the_low_bench() -> BrowserTab {
  tab = open_hall(hall_of(["Ben", "Ann"]), "/?step=sit")
  tab.click("Try Kneeling on a bench")
  expect try_it(tab) == ["Kneel on a bench", "16 cm", "Low bench"]
  tab
}

fn ben_takes(tab: BrowserTab, posture: Str) {
  open_sitter(tab, "Ben", "Try it")
  if tab.is_visible("Try {posture}") { tab.click("Try {posture}") }
  answer(tab, [])
  take_props(tab)
}

test "an ache goes to the bench that was sat on, though someone has taken it since" {
  (anns, bens) = (ann_on_the_low_bench(), open_tab("/"))
  ben_takes(bens, "Kneeling on a bench")
  for _ in 0..2 {
    expect try_it(anns) == [question, "16 cm", "Low bench"]
    anns.reload()
  }

  anns.click(yes)
  answer(anns, ["An ache", "Knee"])
  expect tries(anns, [:title, :verdict, :fate])
    == ["1. Kneeling on a bench, 16 cm", "An ache in the knee", "Won’t be offered again"]
  expect holdings(bens) == ["Nothing", "The low bench and the floor mat"]
  if anns.is_visible("Try Kneeling on a bench") { anns.click("Try Kneeling on a bench") }
  expect try_it(anns, [:height, :props]) == ["20 cm", "High bench"]
  bens.click("Put them back for Ben")
  if anns.is_visible(no) { anns.click(no) }
  expect try_it(anns, [:height, :props]) != ["16 cm", "Low bench"]
}

test "the question waits while another sitter uses the tab, and a no records nothing" {
  tab = ann_on_the_low_bench()
  ben_takes(tab, "Kneeling on a bench")
  open_sitter(tab, "Ann", "Try it")
  expect try_it(tab) == [question, "16 cm", "Low bench"]
  saved = tab.stored(:unsent, "hall")
  tab.click(no)
  for _ in 0..2 {
    expect try_it(tab) == ["Kneel on a bench", "20 cm", "High bench"] and tries(tab) == []
    expect try_it(tab, [:title]) == ["Try 1 · Kneeling on a bench"]
    tab.reload()
  }

  expect tab.stored(:unsent, "hall") == saved
}

test "nothing is asked when it's other props that are taken" {
  tab = ann_on_the_low_bench()
  ben_takes(tab, "On a chair")
  open_sitter(tab, "Ann", "Try it")
  expect try_it(tab) == ["Kneel on a bench", "16 cm", "Low bench"]
}

test "props that are put back bring the question, and the sitter's own count doesn't" {
  stand_in: List<Text> = ["13.9 cm", "Folded blanket", "Soft round cushion"]
  tab = open_hall(hall_of(["Ann", "Ben"]), "/")
  ben_takes(tab, "Burmese")
  open_sitter(tab, "Ann", "Try it")
  expect try_it(tab, [:height, :props]) == stand_in
  for control in ["The hall", "Put them back for Ben"] { tab.click(control) }
  go_to(tab, "Try it")
  expect try_it(tab, [:heading]) == [question] and try_it(tab, [:height, :props]) == stand_in
  tab.click(no)
  expect try_it(tab) == ["Sit Burmese style", "13.5 cm", "Firm round cushion"]
  count(tab, "Firm round cushion", "0")
  go_to(tab, "Try it")
  expect try_it(tab, [:heading]) == ["Sit Burmese style"]
    and try_it(tab, [:height, :props]) == stand_in
}

test "it's asked even if nothing is left to suggest, and the answer takes no props" {
  (anns, bens) = (open_hall(hall_of(["Ben", "Ann"]), "/"), open_tab("/"))
  anns.type("Knee injury", "Hurts fully folded")
  go_to(anns, "Try it")
  expect try_it(anns) == ["Sit on a chair", "45 cm", "Chair"]
  ben_takes(bens, "On a chair")
  expect try_it(anns) == [question, "45 cm", "Chair"]
  anns.click(yes)
  answer(anns, [])
  expect tries(anns, [:title, :verdict, :fate])
    == ["1. On a chair, 45 cm", "Comfortable", "Not open to you now"]
  go_to(anns, "Your seat")
  expect anns.count(css(".arrangement")) == 0 and holdings(bens) == ["Nothing", "The chair"]
  bens.click("Put them back for Ben")
  expect anns.texts(css(".arrangement:first-child .name")) == ["Chair"]
}

// Another tab has made the cushion that Ann was shown 25 cm high.
fn asked_about_the_cushion() -> (BrowserTab, BrowserTab) {
  (tab, other) = (open_hall(hall_of(["Ben", "Ann"]), "/?step=sit"), open_tab("/"))
  tab.click("It slumps")
  resize(other, "Firm round cushion", "250")
  (tab, other)
}

const cushion: List<Text> = [question, "13.5 cm", "Firm round cushion"]

test "the question names the setup without offering it, and a yes keeps its heights and answers" {
  (tab, _) = asked_about_the_cushion()
  expect try_it(tab) == cushion and tab.texts(css(".why b")) == ["Firm round cushion, at 13.5 cm."]
  expect tab.count(css(".caption")) == 0 and not tab.is_visible("Shown above")
  tab.click(yes)
  expect tab.is_focused(css("#advice")) and tab.count(css(".caption")) == 0
  expect tab.is_checked("It slumps")
  tab.reload()
  answer(tab, [])
  expect tries(tab, [:title, :verdict]) == ["1. Burmese, 13.5 cm", "Comfortable"]
  expect try_it(tab) == ["Sit on this one again", "22.5 cm", "Firm round cushion"]
}

test "the same props at another height count as another setup" {
  (tab, other) = (open_tab("/?step=sit"), open_tab("/"))
  resize(other, "Firm round cushion", "155")
  expect try_it(tab) == cushion
  tab.click(no)
  expect try_it(tab) == ["Sit Burmese style", "14 cm", "Firm round cushion"]
}

test "a yes can be taken back" {
  (tab, _) = asked_about_the_cushion()
  for control in [yes, "I didn’t sit on it after all"] { tab.click(control) }
  expect try_it(tab, [:height]) == ["13.9 cm"]
    and tries(tab) == []
    and not tab.is_checked("It slumps")
}

test "the question outlasts the shelf's return, and whatever the sitter enters meanwhile" {
  (tab, other) = asked_about_the_cushion()
  other.type("Height of Firm round cushion", "150")
  tab.click("Try On a chair")
  expect tab.texts(css(".standing")).last() == "Answer above first"
  count(tab, "Cork block", "0")
  go_to(tab, "Your legs")
  tab.type("Knee injury", "Hurts fully folded")
  go_to(tab, "Try it")
  expect try_it(tab) == cushion
  tab.click(no)
  expect try_it(tab) == ["Sit on a chair", "45 cm", "Chair"]
}

test "the question outlasts starting again, since the setup may have hurt" {
  tab = open_tab("/?step=sit")
  answer(tab, ["It slumps"])
  count(open_tab("/"), "Folded blanket", "0")
  start_again(tab)
  expect try_it(tab) == [question, "16.3 cm", "Folded blanket", "Firm round cushion"]
}

test "a change that the tab hadn't heard of doesn't pass for the sitter's own" {
  tab = open_hall(hall_of(["Ann"]), "/?step=sit")
  go_to(tab, "The shelf")
  var hall = hall_of(["Ann"])
  hall.set_count(:firm_cushion, 0)
  save_hall(tab, hall, is_heard: false)
  tab.click("One more Cork block")
  go_to(tab, "Try it")
  expect try_it(tab) == cushion
}

test "an answer in one of the sitter's tabs ends the question in the other, and a no doesn't" {
  (first, second) = (open_tab("/?step=sit"), open_tab("/?step=sit"))
  count(open_tab("/"), "Firm round cushion", "0")
  has_sat = each(true, false)
  first.click(if has_sat { yes } else { no })
  answer(first, ["An ache"])
  expect try_it(second) == if has_sat { try_it(first) } else { cushion }
}

test "ticked pain is sent with no question, which only comes if the pain is taken back" {
  var tab = open_tab("/?step=sit")
  tab.click("An ache")
  if each(false, true) { tab = open_tab("/?step=sit") }
  count(open_tab("/"), "Firm round cushion", "0")
  expect try_it(tab) == ["Finish your answer first", "13.5 cm", "Firm round cushion"]
  is_sent = each(true, false)
  tab.click(if is_sent { send } else { "No pain" })
  expect tries(tab).first() == if is_sent { "1. Burmese, 13.5 cm" } else { none }
  expect (try_it(tab) == cushion) == not is_sent
}

test "nobody is asked about a setup that they weren't shown, or had found comfortable" {
  tab = open_tab("/?step=sit")
  answer(tab, [])
  tab.click("New sitter")
  count(open_tab("/"), "Firm round cushion", "0")
  go_to(tab, "Try it")
  expect try_it(tab, [:heading, :height]) == ["Sit Burmese style", "13.9 cm"]
  open_sitter(tab, "Sitter 1", "Try it")
  expect try_it(tab) == ["Kneel on a bench", "16 cm", "Low bench"]
}

test "forgetting a sitter erases what any tab had shown them" {
  (tab, other) = (ann_on_the_low_bench(), open_tab("/?step=sit"))
  open_sitter(other, "Ben", "Your legs")
  expect [tab, other].all(it => (it.stored(:tab, "sitter") else "").contains("low_bench"))
  forget(tab, "Ann")
  expect not [tab, other].any(it => (it.stored(:tab, "sitter") else "").contains("low_bench"))
}

test "a tab that can't save still asks, and a reload keeps its sitter" {
  (anns, bens) = (open_hall(hall_of(["Ben", "Ann"]), "/"), open_tab("/"))
  open_sitter(bens, "Ben", "Your legs")
  anns.set_storage_full(true)
  go_to(anns, "Try it")
  anns.set_storage_full(false)
  anns.hide()
  anns.show()
  if each(false, true) {
    anns.reload()
    expect name_shown(anns) == "Ann"
  }

  count(bens, "Firm round cushion", "0")
  expect try_it(anns) == cushion
}

test "putting everything back asks each sitter who was shown a setup here that it displaces" {
  tab = open_tab("/?step=sit")
  rename(tab, "Ann")
  answer(tab, [])
  take_props(tab)
  add_sitter(tab, "Ben")
  expect try_it(tab, [:title, :height]) == ["Try 1 · Burmese", "13.9 cm"]
  add_sitter(tab, "Cy")
  tab.click("Try Cross-legged")
  cys = try_it(tab, [:height, :props])
  expect cys == ["15.6 cm", "Flat cushion", "Soft round cushion", "Knee cushion under each knee"]
  for control in ["The hall", "Put everything back", "Put it all back"] { tab.click(control) }
  open_sitter(tab, "Ben", "Try it")
  expect try_it(tab, [:heading, :height]) == [question, "13.9 cm"]
  tab.click(no)
  expect try_it(tab) == ["Sit Burmese style", "13.5 cm", "Firm round cushion"]
  tab.reload()
  open_sitter(tab, "Cy", "Try it")
  expect try_it(tab, [:heading]) == [question] and try_it(tab, [:height, :props]) == cys
  open_sitter(tab, "Ann", "Try it")
  expect try_it(tab) == ["This one fits", "13.5 cm", "Firm round cushion"]
}

test "resetting the shelf replaces a setup at once in that tab, and brings the question in another" {
  first = open_tab("/")
  rename(first, "Ann")
  count(first, "Firm round cushion", "0")
  go_to(first, "Try it")
  second = open_tab("/?step=sit")
  for tab in [first, second] { expect try_it(tab, [:height]) == ["13.9 cm"] }
  go_to(second, "The shelf")
  for control in ["Back to the usual shelf", "Reset the shelf"] { second.click(control) }
  go_to(second, "Try it")
  expect try_it(second) == ["Sit Burmese style", "13.5 cm", "Firm round cushion"]
  expect try_it(first, [:heading, :height]) == [question, "13.9 cm"]
}

test "pain that's ticked after a yes outlasts the tab that asked" {
  asker = open_tab("/?step=sit")
  rename(asker, "Ann")
  count(open_tab("/"), "Firm round cushion", "0")
  for control in [yes, "Sharp pain", "Knee"] { asker.click(control) }
  asker.close()
  tab = open_tab("/?step=sit")
  expect try_it(tab, [:heading, :height]) == ["Finish your answer first", "13.5 cm"]
  tab.click(send)
  expect tries(tab) == ["1. Burmese, 13.5 cm"] and try_it(tab, [:title]) == ["Try 2 · On a chair"]
}
