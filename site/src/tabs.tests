// Which sitter a tab shows, through a sleep in the back/forward cache or a crash.
import random
import test_tabs { BrowserTab, open_tab, wait }
import ./helpers { answer, count, forget, go_to, hall_of, name_shown, open_hall, open_sitter }

with test_tabs

const names: List<Text> = ["Ann", "Ben", "Cy"]

// Does three things at random, and gives the name of whoever the tab should then show.
fn use_at_random(tab: BrowserTab, edit rng: random.Rng) -> Text {
  var name = name_shown(tab)
  for _ in 0..3 {
    match rng.below(4) {
      0 if not name.starts_with("Sitter") => {
        tab.click("New sitter")
        name = name_shown(tab)
      }
      1 => {
        go_to(tab, "Try it")
        answer(tab, ["It slumps"])
      }
      else => {
        name = names[rng.below(names.size)]
        open_sitter(tab, name, "Try it")
      }
    }
  }

  name
}

// A page test has no such cache, so `later` stands in for the page that was loaded over `earlier`.
fn wake(earlier: BrowserTab, later: BrowserTab) {
  for key in later.stored_keys(:tab) {
    earlier.store(:tab, key, later.stored(:tab, key), is_heard: false)
  }

  earlier.show()
}

test "a page that Back wakes has the tab's latest sitter, and is just as a reload would leave it" {
  set_time_limit(120s)
  var rng = random.new(u64(each(0..8)))
  earlier = open_hall(hall_of(names.map(it => it[..])), "/?step=sit")
  earlier.hide()
  later = open_tab("/")
  name = use_at_random(later, edit rng)
  _ = use_at_random(open_tab("/"), edit rng)
  wake(earlier, later)
  expect name_shown(earlier) == name
  woken = earlier.screen()
  earlier.reload()
  expect earlier.screen() == woken
}

test "a tab that opens before a crash's losses are put back ends up like one that opens after" {
  set_time_limit(120s)
  seed = each(0..8)
  var rng = random.new(u64(seed)), saves: List<Text?> = [none]
  crashed = open_hall(hall_of(names.map(it => it[..])), "/")
  var name = ""
  for _ in 0..2 {
    saves.push(crashed.stored(:unsent, "hall"))
    wait(5s)
    name = use_at_random(crashed, edit rng)
  }

  if seed % 2 == 0 { count(crashed, "Firm round cushion", "0") }
  if seed % 4 < 2 and name != "Cy" { forget(crashed, "Cy") }
  wait(1s)

  disk = open_tab("/", browser: "restarted")
  disk.store(:unsent, "hall", saves[seed % saves.size])
  disk.close()
  first = open_tab("/?step=sit", browser: "restarted")
  wait(100ms)
  if rng.below(2) == 0 { first.reload() }
  first.store(:unsent, "hall", crashed.stored(:unsent, "hall"))
  expect name_shown(first) == name
  second = open_tab("/?step=sit", browser: "restarted")
  expect first.screen() == second.screen()

  // From then on, it stays with its sitter.
  second.click("New sitter")
  first.reload()
  expect name_shown(first) == name
}

test "a tab that nobody has touched doesn't follow another's choice, however soon that comes" {
  chooser = open_hall(hall_of(["Ann", "Ben"]), "/")
  open_sitter(chooser, "Ben", "Your legs")
  wait(1s)
  idle = open_tab("/")
  wait(each(0ms, 1ms, 1m))
  open_sitter(chooser, "Ann", "Your legs")
  expect name_shown(idle) == "Ben"
  forget(chooser, "Ben")
  expect idle.is_visible("This sitter has been forgotten")
}

test "a tab stays with its sitter when the clock has been set back, and another saves" {
  var hall = hall_of(["Ann", "Ben"])
  opened_at = Moment.from_seconds(1_800_000_000)
  var tab = Tab(hall, opened_at)
  hall.open("Ann")
  hall.stamp(opened_at - 1h)
  tab.recover(hall, opened_at - 1h + 5ms)
  expect tab.sitter == "Ben"
}

test "a tab that the browser restores after a crash doesn't go back to an older hall's sitter" {
  start = Moment.from_seconds(1_800_000_000)
  var older = hall_of(["Ben", "Ann"]), newer = hall_of(["Ann", "Ben"])
  older.stamp(start)
  newer.stamp(start + 10s)
  var tab = Tab(newer, start + 20s)
  tab.recover(older, start + 1m)
  expect tab.sitter == "Ben"
}

test "a tab that an earlier version left keeps its sitter" {
  tab = open_hall(hall_of(["Ann", "Ben"]), "/")
  tab.store(:tab, "sitter", "Ann")
  tab.reload()
  expect name_shown(tab) == "Ann"
}
