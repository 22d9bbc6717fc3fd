// Which sitter a tab shows, through a sleep in the back/forward cache.
import random
import test_tabs { BrowserTab, open_tab }
import ./helpers { answer, forget, go_to, name_shown, open_hall, open_sitter }

with test_tabs

const names: List<Text> = ["Ann", "Ben", "Cy"]

// Does three things at random, and gives the name of whoever the tab should then show.
fn use_at_random(tab: BrowserTab, edit rng: random.Rng) -> Text {
  var name = name_shown(tab)
  for _ in 0..3 {
    match rng.below(4) {
      0 if not name.starts_with("Sitter") => {
        tab.click("New sitter")
        name = name_shown(tab)
      }
      1 => {
        go_to(tab, "Try it")
        answer(tab, ["It slumps"])
      }
      else => {
        name = names[rng.below(names.size)]
        open_sitter(tab, name, "Try it")
      }
    }
  }

  name
}

// A page test has no such cache, so `later` stands in for the page that was loaded over `earlier`.
fn wake(earlier: BrowserTab, later: BrowserTab) {
  for key in later.stored_keys(:tab) {
    earlier.store(:tab, key, later.stored(:tab, key), is_heard: false)
  }

  earlier.show()
}

test "a page that Back wakes has the tab's latest sitter, and is just as a reload would leave it" {
  set_time_limit(120s)
  var rng = random.new(u64(each(0..8)))
  earlier = open_hall(names.map(it => it[..]), "/?step=sit")
  earlier.hide()
  later = open_tab("/")
  name = use_at_random(later, edit rng)
  _ = use_at_random(open_tab("/"), edit rng)
  wake(earlier, later)
  expect name_shown(earlier) == name
  woken = earlier.screen()
  earlier.reload()
  expect earlier.screen() == woken
}
