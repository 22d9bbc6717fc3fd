// The props that a hall keeps, and how high they stand once someone sits on them. Every length in
// the program is a whole number of millimeters.
import json { Json }

pub const most_of_one_prop = 99
pub const most_sink = 60

pub type Count = Int where 0 <= it <= most_of_one_prop
pub type Thickness = Int where 10 <= it <= 700

// The percentage of its thickness that a prop loses under a sitter.
pub type Sink = Int where 0 <= it <= most_sink

// The rows are in the order that props are stacked, from the floor up.
pub table Prop | label: Str           | thinnest: Thickness | thickest: Thickness {
  mat          | "Floor mat"          | 10                  | 120
  chair        | "Chair"              | 350                 | 560
  low_bench    | "Low bench"          | 100                 | 300
  high_bench   | "High bench"         | 100                 | 300
  block        | "Cork block"         | 50                  | 120
  blanket      | "Folded blanket"     | 10                  | 120
  flat_cushion | "Flat cushion"       | 20                  | 120
  firm_cushion | "Firm round cushion" | 80                  | 260
  soft_cushion | "Soft round cushion" | 80                  | 260
  knee_cushion | "Knee cushion"       | 30                  | 150
  towel        | "Rolled towel"       | 20                  | 90
}

pub Prop is Json

pub fn Prop.is_soft(self) -> Bool { usual_stock(self).sink > 0 }

pub data Stock is Json { count: Count, thickness: Thickness, sink: Sink }

table usual_stock(prop: Prop) -> Stock {
  :mat          => Stock { count: 1, thickness: 60, sink: 40 }
  :chair        => Stock { count: 1, thickness: 450, sink: 0 }
  :low_bench    => Stock { count: 1, thickness: 160, sink: 0 }
  :high_bench   => Stock { count: 1, thickness: 200, sink: 0 }
  :block        => Stock { count: 2, thickness: 75, sink: 0 }
  :blanket      => Stock { count: 2, thickness: 40, sink: 30 }
  :flat_cushion => Stock { count: 2, thickness: 60, sink: 25 }
  :firm_cushion => Stock { count: 1, thickness: 150, sink: 10 }
  :soft_cushion => Stock { count: 1, thickness: 170, sink: 35 }
  :knee_cushion => Stock { count: 2, thickness: 70, sink: 30 }
  :towel        => Stock { count: 1, thickness: 50, sink: 40 }
}

// The height that's left under a sitter, to the nearest millimeter.
pub fn Stock.settled(self) -> Int {
  claim -50 < result * 100 - @thickness * (100 - @sink) <= 50
  claim 0 < result <= @thickness

  (@thickness * (100 - @sink) + 50) / 100
}

// A shelf holds the usual stock of each prop until it's told otherwise.
pub type Shelf { changed: Map<Prop, Stock> = Map() }
pub Shelf is Json

pub fn Shelf.new() -> Shelf { Shelf {} }

pub fn Shelf.stock(self, prop: Prop) -> Stock { @changed.get(prop) else usual_stock(prop) }

pub fn Shelf.set(edit self, prop: Prop, stock: Stock) {
  claim @stock(prop) == stock
  claim every other: Prop { other == prop or @stock(other) == (old self).stock(other) }

  @changed[prop] = stock
}

pub fn Shelf.is_usual(self) -> Bool { Prop.all.all(prop => @stock(prop) == usual_stock(prop)) }

pub fn Shelf.height_of(self, stack: [Prop]) -> Int {
  // Compression is allowed for in every layer, to within half a millimeter each.
  spec exact = stack.sum(prop => @stock(prop).thickness * (100 - @stock(prop).sink))
  claim -50 * stack.size <= result * 100 - exact <= 50 * stack.size

  claim result == stack.sum(prop => @stock(prop).settled())

  // A stack is never taken to be higher than its props stand with nobody on them.
  claim 0 <= result <= stack.sum(prop => @stock(prop).thickness)

  var height = 0
  for prop in stack { height += @stock(prop).settled() }
  height
}

pub fn Shelf.can_supply(self, wanted: [Prop]) -> Bool {
  claim result
    == every prop in wanted { wanted.count(other => other == prop) <= @stock(prop).count }

  wanted.all(prop => wanted.count(other => other == prop) <= @stock(prop).count)
}

// The kinds of prop that there are too few of.
pub fn Shelf.lacks(self, wanted: [Prop]) -> List<Prop> {
  Prop.all.filter(prop => wanted.count(other => other == prop) > @stock(prop).count)
}
