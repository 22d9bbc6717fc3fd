// The second step says how many of each prop the hall owns, how many are free, and how thick and
// soft they are.
import icons { Icon }
import widgets/dialog
import ./commands
import ./hall_store
import ./lengths { centimeters }
import ./prop_shape { PropShape }
import ./props { Prop, Stock, most_of_one_prop, most_sink }
import ./scene { Piece, span }
import ./slider { LengthSlider, Slider }
import ./steps { Onward }
import ./outlines

pub view ShelfStep() {
  <ul class="shelf">
    for prop in Prop.all {
      <Shelved
        prop={prop}
        stock={hall_store.hall.shelf.stock(prop)}
        in_use={hall_store.hall.in_use(prop)}
      />
    }
  </ul>
  <div class="row">
    <button class="ghost" disabled={hall_store.hall.shelf.is_usual()} on.click={ask_to_reset()}>
      "Back to the usual shelf"
    </button>
    <span class="end"><Onward to={:sit}>"Next: try a seat"</Onward></span>
  </div>
}

view Shelved(prop: Prop, stock: Stock, in_use: Int) {
  <li class="shelved" class.is-gone={stock.count == 0}>
    <Portrait prop={prop} stock={stock}/>
    <div class="line">
      <h2>{prop.label}</h2>
      <Counter prop={prop} count={stock.count}/>
    </div>
    <p class="tally" class.is-taken={in_use > 0}>
      "{stock.count} owned · {in_use} in use · {stock.count - in_use} free"
    </p>
    <details>
      <summary aria-label="Size of {prop.label}">{size_of(stock)}</summary>
      <LengthSlider
        label="Height"
        name="Height of {prop.label}"
        millimeters={stock.thickness}
        low={prop.thinnest}
        high={prop.thickest}
        on.slide={commands.save(:set_thickness(prop, value))}
      />
      if prop.is_soft() { <SinkSlider prop={prop} stock={stock}/> }
    </details>
  </li>
}

fn size_of(stock: Stock) -> Text {
  loose = centimeters(stock.thickness)
  if stock.sink == 0 { "{loose} high" } else { "{loose}, or {centimeters(stock.settled())} sat on" }
}

view Counter(prop: Prop, count: Int) {
  fn set_count(typed: Str) {
    wanted = typed.trim().to_int() else return hall_store.show_refusal(:not_a_count)
    commands.save(:set_count(prop, wanted))
  }

  <div class="counter">
    <button
      class="icon small ghost"
      aria-label="One fewer {prop.label}"
      disabled={count == 0}
      on.click={commands.save(:recount(prop, -1))}
    >
      <Icon name={icons.minus}/>
    </button>
    <input
      aria-label="Count of {prop.label}"
      inputmode="numeric"
      autocomplete="off"
      value="{count}"
      on.change={set_count(value)}
    />
    <button
      class="icon small ghost"
      aria-label="One more {prop.label}"
      disabled={count == most_of_one_prop}
      on.click={commands.save(:recount(prop, 1))}
    >
      <Icon name={icons.plus}/>
    </button>
  </div>
}

view SinkSlider(prop: Prop, stock: Stock) {
  <label class="slider">
    <span class="line"><b>"Sinks by"</b><span class="reading">"{stock.sink}%"</span></span>
    <Slider
      aria-label="Sink of {prop.label}"
      min="0"
      max={most_sink}
      amount={stock.sink}
      on.slide={commands.save(:set_sink(prop, value))}
    />
  </label>
}

// A taller pile would be too small to make out.
const tallest_pile = 6

// The pile of one prop. With none left, a faint one shows what would be there.
view Portrait(prop: Prop, stock: Stock) {
  live height = F64(stock.thickness)
  live piled = if prop == :chair { 1 } else { stock.count.clamp(1, tallest_pile) }
  live top = if prop == :chair { @height + 420.0 } else { max(@height * F64(@piled) + 20.0, 300.0) }
  live side = if prop == :chair { outlines.Side.side } else { :front }
  live width = min(span(prop, @side), 640.0)

  <svg viewBox="-350 {-@top} 700 {@top}" preserveAspectRatio="xMidYMax" aria-hidden="true">
    for level in 0..@piled {
      <PropShape
        piece={Piece { prop, x: 0.0, bottom: @height * F64(level), width: @width, height: @height }}
        side={@side}
      />
    }
  </svg>
}

action ask_to_reset() {
  skip if running

  detail = "The counts and sizes that were entered here will be lost. No count goes below the number in use."
  if await dialog.confirm(
    "Go back to the usual shelf?",
    detail: detail,
    accept: "Reset the shelf",
  ) {
    commands.save(:reset_shelf)
  }
}
