// What to take from the shelf, from the floor up, and how the heights add up.
import ./lengths { centimeters, inches }
import ./props { Prop, Shelf }
import ./setups { Setup }
import ./wording

pub view Recipe(setup: Setup, shelf: Shelf) {
  live seat = shelf.height_of(setup.seat)

  <div class="recipe">
    <ol aria-label="The seat, from the floor up">
      for i, prop in setup.seat key i { <Ingredient prop={prop} shelf={shelf}/> }
    </ol>
    <p class="total">
      "Seat height " <span class="reading">"{centimeters(@seat)} " <i>{inches(@seat)}</i></span>
    </p>
    if setup.support is some(prop) {
      <ul><Ingredient prop={prop} shelf={shelf} place=" {wording.support_place(setup)}"/></ul>
    }
    if setup.has_mat(shelf) {
      <p class="mat"><span class="swatch" data-prop="mat"></span>"All on the floor mat"</p>
    }
  </div>
}

view Ingredient(prop: Prop, shelf: Shelf, place: Str = "") {
  live stock = shelf.stock(prop)

  <li>
    <span class="swatch" data-prop={prop.name}></span>
    <span class="name">"{prop.label}{place} "</span>
    if @stock.sink > 0 { <small>"{centimeters(@stock.thickness)}, sinks to "</small> }
    <span class="amount">{centimeters(@stock.settled())}</span>
  </li>
}
