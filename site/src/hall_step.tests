import json
import test_tabs { BrowserTab, css, open_tab, role }
import ./helpers {
  add_sitter, answer, forget, go_to, hall_of, name_shown, open_hall, open_sitter, rename, save_hall,
  saved_hall, send, tries, try_it,
}
import ./steps

with test_tabs

fn names(tab: BrowserTab) -> List<Text> {
  tab.click(role(:link, "The hall"))
  tab.texts(css(".sitters .name"))
}

const first_try: List<Text> = ["Sit Burmese style", "13.5 cm", "Firm round cushion"]

test "an ache and an injury stay with their own sitters, and off the list" {
  tab = open_hall(hall_of(["Ann"]), "/?step=sit")
  answer(tab, ["An ache", "Knee"])
  tab.click("New sitter")
  rename(tab, "Ben")
  go_to(tab, "Try it")
  expect try_it(tab) == first_try
  go_to(tab, "Your legs")
  tab.type("Knee injury", "Hurts fully folded")
  go_to(tab, "Try it")
  expect try_it(tab) == ["Sit on a chair", "45 cm", "Chair"]
  tab.reload()
  open_sitter(tab, "Ann", "Your legs")
  expect tab.value("Knee injury") == ""
  go_to(tab, "Try it")
  expect tries(tab, [:fate]) == ["Won’t be offered again"]
  expect try_it(tab, [:heading, :height]) == ["Add a folded blanket to the seat", "16.3 cm"]
  expect names(tab) == ["Ann", "Ben"]
  screen = tab.texts(css("main"))[0].lower_ascii()
  expect not ["ache", "knee", "hurt", "pain", "cm"].any(word => screen.contains(word))
}

test "the list is in alphabetical order, whatever the case or accents" {
  tab = open_hall(hall_of(["Zoe", "Sitter 10", "ben", "Émile", "Sitter 2", "Ann"]), "/")
  expect names(tab) == ["Ann", "ben", "Émile", "Sitter 2", "Sitter 10", "Zoe"]
}

test "a new sitter takes the lowest free number" {
  tab = open_hall(hall_of(["Sitter 1", "Sitter 3"]), "/?step=hall")
  tab.click("New sitter")
  expect name_shown(tab) == "Sitter 2" and tab.is_visible("Thigh")
}

test "with 50 sitters, a new one is refused, and all 50 are listed" {
  everyone = List.filled_by(50, at => "Sitter {at + 1}")
  tab = open_hall(hall_of(everyone.map(it => it[..])), "/")
  tab.click("New sitter")
  expect tab.has_text(css(".toast"), "The hall already has 50 sitters.")
  tab.reload()
  expect name_shown(tab) == "Sitter 50" and names(tab) == everyone
}

test "every step shows the sitter's name" {
  tab = open_hall(hall_of(["Ann"]), "/?step={each(steps.Step.all).name}")
  expect name_shown(tab) == "Ann"
}

test "each tab stays with its sitter, and a new tab shows the one last opened who is left" {
  first = open_hall(hall_of(["Ann", "Ben", "Cy"]), "/")
  second = open_tab("/")
  open_sitter(second, "Ben", "Your legs")
  open_sitter(second, "Ann", "Your legs")
  for tab in [first, second] { tab.reload() }
  expect [first, second, open_tab("/")].map(name_shown) == ["Cy", "Ann", "Ann"]
  forget(first, "Ann")
  expect [first, second, open_tab("/")].map(name_shown) == ["Cy", "", "Ben"]
}

test "answers that weren't sent don't pass to the next sitter" {
  tab = open_tab("/?step=sit")
  tab.click("It slumps")
  tab.click("New sitter")
  tab.back()
  expect name_shown(tab) == "Sitter 2" and not tab.is_checked("It slumps")
}

test "ticked pain holds up its own sitter alone, and isn't sent once they've been forgotten" {
  bens = open_hall(hall_of(["Ann", "Ben"]), "/?step=sit")
  anns = open_tab("/")
  open_sitter(anns, "Ann", "Try it")
  for choice in ["Sharp pain", "Knee"] { anns.click(choice) }
  answer(bens, ["It slumps"])
  before = saved_hall(anns)
  forget(bens, "Ann")
  bens.click("New sitter")
  rename(bens, "Ann")
  after = saved_hall(bens)
  if each(false, true) {
    save_hall(anns, before)
    save_hall(anns, after, is_heard: false)
    anns.click(send)
  } else {
    anns.reload()
  }

  expect anns.is_visible("This sitter has been forgotten")
    and bens.stored(:unsent, "hall") == json.encode(after)
  anns.click("Go to the hall")
  expect anns.texts(css(".sitters .name")) == ["Ann", "Ben"]
}

test "sitters who are added in two tabs while one can't save keep their own answers" {
  (first, second) = (open_tab("/"), open_tab("/"))
  first.set_storage_full(true)
  first.click("New sitter")
  first.type("Knee injury", "Hurts fully folded")
  first.set_storage_full(false)
  second.click("New sitter")
  first.type("Shin", "500")
  expect [first, second].map(name_shown) == ["Sitter 3", "Sitter 2"]
  expect [first, second].map(tab => tab.value("Knee injury")) == ["deep", ""]
  expect names(second) == ["Sitter 1", "Sitter 2", "Sitter 3"]
}

test "answers that couldn't be saved don't bring back a sitter who has been forgotten since" {
  anns = open_hall(hall_of(["Ben", "Ann"]), "/")
  other = open_tab("/")
  anns.set_storage_full(true)
  for shin in ["500", "505", "510"] { anns.type("Shin", shin) }
  anns.set_storage_full(false)
  forget(other, "Ann")
  expect anns.count(css(".toast"), showing: "That sitter has been forgotten") == 1
  open_sitter(anns, "Ben", "Your legs")
  expect anns.value("Shin") == "490" and names(other) == ["Ben"]
}

test "a yes about a sitter who has just been forgotten says so, unless it was to forget them" {
  anns = open_tab("/?step=sit")
  rename(anns, "Ann")
  answer(anns, ["It slumps"])
  other = open_tab("/")
  add_sitter(other, "Ben")
  is_forgetting = each(false, true)
  if is_forgetting { anns.click("The hall") }
  anns.click(if is_forgetting { "Forget Ann" } else { "Start again" })
  forget(other, "Ann")
  anns.click(if is_forgetting { "Forget them" } else { "Clear and start again" })
  refusal = "That sitter has been forgotten, so nothing was saved for them."
  expect anns.count(css(".toast")) == Int(not is_forgetting)
  expect anns.is_visible(refusal) == not is_forgetting
  expect names(anns) == ["Ben"] and names(other) == ["Ben"]
}
