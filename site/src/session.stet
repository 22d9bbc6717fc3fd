// The sitter's fitting, which is saved in the browser and shared by its tabs.
import storage
import widgets/dialog
import ./advice
import ./figure { Body, fit }
import ./fitting { Fitting, Request }
import ./postures { Joint, Onset }
import ./props { Count, Prop, Shelf, Stock }
import ./ranking
import ./setups { Setup }
import ./steps
import ./trials { Answers }

live store = storage.slot("fitting", Fitting(), shows_notice: false)

pub live current = @store.value
pub live fitted = fit(@current.body, @current.trials)
pub live suggestion = advice.suggest(@current)
pub live options = ranking.ranked(@current)
pub live is_unreadable = @store.is_unreadable
pub live has_save_failed = @store.has_failed

pub fn measure(body: Body) { @store.change(it => it.body = body) }

pub fn set_injury(joint: Joint, onset: Onset?) { @store.change(it => it.set_injury(joint, onset)) }

pub fn report(setup: Setup, answers: Answers) { @store.change(it => it.record(setup, answers)) }

pub fn request(wanted: Request) { @store.change(it => it.request = copy wanted) }

pub fn sit_on(setup: Setup) {
  request(:setup(setup))
  steps.go_to(:sit)
}

pub fn keep(setup: Setup) {
  @store.change(it => it.kept = copy setup)
  steps.go_to(:seat)
}

pub fn restock(prop: Prop, stock: Stock) { @store.change(it => it.shelf.set(prop, stock)) }

// Another tab may already have taken the count to its limit.
pub fn recount(prop: Prop, by: Int) {
  @store.change(it => {
    stock = it.shelf.stock(prop)
    if Count.of(stock.count + by) is some(count) { it.shelf.set(prop, Stock { ..stock, count }) }
  })
}

pub action reset_shelf() {
  skip if running

  detail = "The counts and sizes that were entered here will be lost."
  if await dialog.confirm(
    "Go back to the usual shelf?",
    detail: detail,
    accept: "Reset the shelf",
  ) {
    @store.change(it => it.shelf = Shelf())
  }
}

// The shelf belongs to the hall, so it stays for the next person.
pub action start_over() {
  skip if running

  detail = "This forgets the measurements, the injuries and every report of pain. The shelf stays as it is."
  if await dialog.confirm(
    "Fit someone else?",
    detail: detail,
    accept: "Start afresh",
    is_destructive: true,
  ) {
    @store.change(it => it = Fitting(shelf: it.shelf))
    steps.go_to(:legs)
  }
}
