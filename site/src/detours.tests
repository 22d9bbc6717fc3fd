// Ticks a pain, and then wanders about the page without sending it.
import random
import test_tabs { BrowserTab, css, open_tab }
import ./helpers { answer, go_to, open_sitter, resize, send, tries, try_it }

with test_tabs

type Detour =
  | reload
  | reopen
  | injure
  | remeasure
  | remove_cushion
  | resize_cushion
  | reset_shelf
  | nearly_forget
  | fit_someone_else
  | injure_in_another_tab

fn make_detour(detour: Detour, edit tab: BrowserTab) {
  match detour {
    :reload => tab.reload()
    :reopen => {
      tab.close()
      tab = open_tab("/")
    }
    :injure => {
      go_to(tab, "Your legs")
      tab.type("Knee injury", "Hurts even on a chair")
    }
    :remeasure => {
      go_to(tab, "Your legs")
      tab.type("Knee lift", "300")
    }
    :remove_cushion => {
      go_to(tab, "The shelf")
      tab.click("One fewer Firm round cushion")
    }
    :resize_cushion => resize(tab, "Firm round cushion", "250")
    :reset_shelf => {
      go_to(tab, "The shelf")
      tab.click("One more Cork block")
      tab.click("Back to the usual shelf")
      tab.click("Reset the shelf")
    }
    :nearly_forget => {
      for control in ["The hall", "Forget Sitter 1", "Cancel"] { tab.click(control) }
    }
    :fit_someone_else => {
      tab.click("New sitter")
      go_to(tab, "Try it")
      answer(tab, ["An ache"])
      open_sitter(tab, "Sitter 1", "Your legs")
    }
    :injure_in_another_tab => {
      other = open_tab("/")
      other.type("Hip injury", "Hurts at a right angle")
      other.close()
    }
  }
}

const choices: List<Text> = ["It slumps", "An ache", "Sharp pain", "Hip", "Knee", "Elsewhere"]

const pains: List<(List<Text>, Text)> = [
  (["It slumps", "An ache"], "Back slumped and an ache"),
  (["Sharp pain", "Elsewhere"], "Sharp pain"),
  (["Sharp pain", "Hip", "Knee"], "Sharp pain in the hip and knee"),
]

test "whatever is done after pain is ticked, that answer is all that there is to go on with" {
  set_time_limit(120s)
  seed = each(0..6)
  (ticks, verdict) = pains[seed % pains.size]
  var rng = random.new(u64(seed)), detours = Detour.all.map(it => it)
  rng.shuffle(edit detours)

  // The bench is on the card, and the cushion is the setup that hurts.
  var tab = open_tab("/?step=sit")
  tab.click("Try Kneeling on a bench")
  answer(tab, [])
  tab.click("Try Burmese")
  for choice in ticks { tab.click(choice) }
  for detour in detours[..6] {
    make_detour(detour, edit tab)
    go_to(tab, "Your seat")
    expect tab.count(css(".recipe")) == 0
    go_to(tab, "Try it")
    expect choices.all(choice => tab.is_checked(choice) == ticks.has(choice))
    expect try_it(tab, [:layers]) == ["Firm round cushion 15 cm, sinks to 13.5 cm"]
    expect try_it(tab, [:height]) == ["13.5 cm"]
    expect tab.texts(css("main button, main a")) == [send, "Start again"]
  }

  tab.click(send)
  expect tries(tab) == ["2. Burmese, 13.5 cm", "1. Kneeling on a bench, 16 cm"]
  expect tries(tab, [:verdict]) == [verdict, "Comfortable"]
}
