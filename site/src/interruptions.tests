// Interrupts Ann at random between seeing a setup and answering for it. A new tab, which has shown
// her nothing, says what the suggestion is.
import random
import test_tabs { BrowserTab, css, open_tab }
import ./helpers {
  SetupPart, answer, count, go_to, hall_of, open_hall, open_sitter, resize, take_props, tries,
  try_it,
}
import ./props { Prop }

with test_tabs

type Interruption =
  | change_in_another_tab
  | change_as_ben
  | change_from_the_hall
  | own_change_of_shelf
  | own_measurement
  | reload
  | deny
  | reply

// The try's number and posture, and each prop at its height.
const parts: List<SetupPart> = [:title, :layers]

fn suggestion() -> List<Text> {
  tab = open_tab("/?step=sit")
  suggested = try_it(tab, parts)
  tab.close()
  suggested
}

const likely: List<Prop> = [:firm_cushion, :soft_cushion, :blanket, :low_bench]

fn change_shelf(tab: BrowserTab, edit rng: random.Rng) {
  prop = likely[rng.below(likely.size)]
  match rng.below(2) {
    0 => count(tab, prop.label, "{rng.below(2) + Int(prop == :firm_cushion)}")
    else => resize(tab, prop.label, "{100 + 5 * rng.below(5)}")
  }
}

fn change_as_ben(tab: BrowserTab, edit rng: random.Rng) {
  if rng.below(2) == 0 { return change_shelf(tab, edit rng) }
  go_to(tab, "Your seat")
  if tab.is_visible("Put them back") {
    tab.click("Put them back")
  } else if tab.is_visible("For every day") {
    take_props(tab)
  }
}

test "an answer goes to the setup that was seen, until the sitter disowns or replaces it" {
  set_time_limit(120s)
  var rng = random.new(u64(each(0..8)))
  bens = open_hall(hall_of(["Ann", "Ben"]), "/?step=sit")
  answer(bens, [])
  anns = open_tab("/")
  open_sitter(anns, "Ann", "Try it")
  var seen = try_it(anns, parts), is_owed_a_question = false
  for _ in 0..12 {
    interruption = Interruption.all[rng.below(Interruption.all.size)]
    match interruption {
      :change_in_another_tab => change_as_ben(bens, edit rng)
      :change_as_ben => {
        open_sitter(anns, "Ben", "Your legs")
        change_as_ben(anns, edit rng)
        open_sitter(anns, "Ann", "Your legs")
      }
      :change_from_the_hall => {
        anns.click("The hall")
        if anns.is_visible("Put them back for Ben") { anns.click("Put them back for Ben") }
      }
      :own_change_of_shelf => change_shelf(anns, edit rng)
      :own_measurement => {
        go_to(anns, "Your legs")
        anns.type("Knee lift", "{50 * rng.below(5)}")
      }
      :reload => anns.reload()
      :deny => if is_owed_a_question { anns.click("No, I didn’t") }
      :reply => if not seen.is_empty() {
        if is_owed_a_question { anns.click("Yes, I sat on it") }
        expect try_it(anns, parts) == seen
        height = try_it(anns, [:height])[0]
        answer(anns, ["An ache"])
        (number, posture) = seen[0].replace("Try ", "").cut_text(" · ")
        expect tries(anns)[0] == "{number}. {posture else ""}, {height}"
      }
    }

    suggested = suggestion()
    match interruption {
      :change_in_another_tab | :change_as_ben | :change_from_the_hall => if not seen.is_empty()
          and suggested != seen {
        is_owed_a_question = true
      }
      :deny | :reply => is_owed_a_question = false
      else => {}
    }

    if not is_owed_a_question { seen = suggested }
    go_to(anns, "Try it")
    expect try_it(anns, parts) == seen
    expect anns.is_visible("Did you sit on this one?") == is_owed_a_question
  }
}
