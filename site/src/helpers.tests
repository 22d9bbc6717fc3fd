import json
import test_tabs { BrowserTab, css, open_blank_tab, open_tab, role }
import ./fitting { Fitting }
import ./hall { Hall, first_id }
import ./postures { Joint, Posture }
import ./profile { Profile }
import ./props { Prop, Shelf, Stock }
import ./setups { Setup }
import ./trials { Answers, Draft, Trial, heights }

pub const all_well = Answers { has_gap: false, slumps: false, is_numb: false }

pub fn ache_in(joint: Joint) -> Answers { Answers { pain: :ache, places: [joint] } }
pub fn sharp_in(joint: Joint) -> Answers { Answers { pain: :sharp, places: [joint] } }

pub fn setup(posture: Posture, seat: List<Prop>, support: Prop? = none) -> Setup {
  Setup { posture, seat, support }
}

pub const on_cushion = setup(:burmese, [:firm_cushion])
pub const on_bench = setup(:bench, [:low_bench])
pub const on_chair = setup(:chair, [:chair])

// A sitting on props from the usual shelf.
pub fn trial(sat_on: Setup, answers: Answers) -> Trial {
  Trial { setup: sat_on, heights: heights(sat_on, Shelf()), answers }
}

// Reports on a setup at today's sizes.
pub fn sit(edit fitting: Fitting, sat_on: Setup, answers: Answers) {
  fitting.profile.record(Draft { setup: sat_on, shelf: fitting.shelf, answers }, fitting.shelf)
}

// A shelf with just these props on it, in their usual sizes.
pub fn shelf_of(held: [Prop]) -> Shelf {
  var shelf = Shelf()
  for prop in Prop.all {
    shelf.set(prop, Stock { ..shelf.stock(prop), count: held.count(it => it == prop) })
  }

  shelf
}

// Each sitter's id is their name, and the last is the one who is open.
pub fn hall_of(names: [Str]) -> Hall {
  var hall = Hall()
  hall.forget(first_id, Profile(), names[0])
  for name in names {
    hall.admit(name)
    hall.rename(name, name)
  }

  hall
}

pub const send = "That’s how it felt"

// Answers the questions on the page: all is well, apart from the choices that are named.
pub fn answer(tab: BrowserTab, choices: [Str]) {
  for choice in ["They rest", "Upright", "Both awake"] { tab.click(choice) }
  for choice in choices { tab.click(choice) }
  tab.click(send)
}

pub fn go_to(tab: BrowserTab, step: Str) { tab.click(css("nav a", showing: step)) }

pub fn open_sitter(tab: BrowserTab, name: Str, step: Str) {
  tab.click(role(:link, "The hall"))
  tab.click("Open {name}")
  go_to(tab, step)
}

pub fn forget(tab: BrowserTab, name: Str) {
  tab.click(role(:link, "The hall"))
  tab.click("Forget {name}")
  tab.click("Forget them")
}

pub fn forget_the_only_sitter(tab: BrowserTab) {
  forget(tab, "Sitter 1")
  go_to(tab, "Try it")
}

pub fn start_again(tab: BrowserTab) {
  go_to(tab, "Try it")
  tab.click("Start again")
  tab.click("Clear and start again")
}

pub fn rename(tab: BrowserTab, name: Str) {
  tab.click("Rename this sitter")
  tab.type("Name", name)
  tab.click("Save the name")
}

// Adds a sitter, and goes to their first try.
pub fn add_sitter(tab: BrowserTab, name: Str) {
  tab.click("New sitter")
  rename(tab, name)
  go_to(tab, "Try it")
}

pub fn take_props(tab: BrowserTab, seat: Str = "for every day") {
  go_to(tab, "Your seat")
  tab.click("Take these props {seat}")
}

// What each sitter holds, in the order of the list.
pub fn holdings(tab: BrowserTab) -> List<Text> {
  tab.click(role(:link, "The hall"))
  tab.texts(css(".sitters .props"))
}

// The parts of the setup on "Try it". `layers` has each prop with its sizes.
pub table SetupPart | selector: Str {
  title             | ".eyebrow"
  heading           | ".advice h2"
  why               | ".why"
  height            | ".dimension"
  props             | ".recipe .name"
  layers            | ".recipe li"
  mat               | ".recipe .mat"
}

// Reads these parts of "Try it", in the page's order. The tab has to be on that step already.
pub fn try_it(tab: BrowserTab, parts: [SetupPart] = [:heading, :height, :props]) -> List<Text> {
  expect_on_try_it(tab)
  tab.texts(css(parts.map(part => part.selector).join(", ")))
}

// The parts of a try under "What you’ve tried".
pub table TryPart | selector: Str {
  title           | ".entry h3"
  props           | ".entry .muted"
  verdict         | ".felt"
  fate            | ".fate"
}

// Reads these parts of each try, in the page's order, which has the newest first.
pub fn tries(tab: BrowserTab, parts: [TryPart] = [:title]) -> List<Text> {
  expect_on_try_it(tab)
  tab.texts(css(parts.map(part => part.selector).join(", ")))
}

// On any other step, a test would find nothing and might take that for the answer.
fn expect_on_try_it(tab: BrowserTab) { expect tab.address().ends_with("?step=sit") }

pub fn name_shown(tab: BrowserTab) -> Text { tab.texts(css(".sitter")).join(", ") }

pub fn count(tab: BrowserTab, prop: Str, typed: Str) {
  go_to(tab, "The shelf")
  tab.type("Count of {prop}", typed)
  tab.press("enter")
}

pub fn resize(tab: BrowserTab, prop: Str, millimeters: Str) {
  go_to(tab, "The shelf")
  tab.click("Size of {prop}")
  tab.type("Height of {prop}", millimeters)
}

// These legs need a raised chair, which a shorter shin would turn into a footrest.
pub fn set_long_legs(tab: BrowserTab) {
  tab.type("Thigh", "520")
  tab.type("Shin", "600")
  tab.type("Knee injury", "Hurts past a right angle")
}

pub fn open_phone(width: Int, height: Int, address: Str) -> BrowserTab {
  tab = open_blank_tab()
  tab.add_touch_screen()
  tab.resize(width, height)
  tab.visit(address)
  tab
}

pub fn saved_hall(tab: BrowserTab) -> Hall {
  json.decode<Hall>(tab.stored(:unsent, "hall") else "")
}

// Saves a hall, as another tab would. A tab that's frozen, or that Back returns to, doesn't hear.
pub fn save_hall(tab: BrowserTab, hall: Hall, is_heard: Bool = true) {
  tab.store(:unsent, "hall", json.encode(hall), is_heard: is_heard)
}

// Opens the page with this hall already saved, on a phone if the size of its screen is given.
pub fn open_hall(hall: Hall, address: Str, phone: (Int, Int)? = none) -> BrowserTab {
  tab = if phone is some((width, height)) {
    open_phone(width, height, address)
  } else {
    open_tab(address)
  }

  save_hall(tab, hall)
  tab.store(:tab, "sitter", none)
  tab.reload()
  tab
}
