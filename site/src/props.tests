test "a prop settles to the nearest millimeter" {
  expect Stock { count: 1, thickness: 170, sink: 35 }.settled() == 111
  expect Stock { count: 1, thickness: 45, sink: 15 }.settled() == 38
  expect Stock { count: 1, thickness: 200, sink: 0 }.settled() == 200
}

test "each layer of a stack is compressed by its own amount" {
  expect Shelf().height_of([:block, :blanket, :firm_cushion]) == 75 + 28 + 135
  expect Shelf().height_of([]) == 0
}

test "a changed prop changes the height of its stacks" {
  var shelf = Shelf()
  shelf.set(:blanket, Stock { count: 2, thickness: 100, sink: 50 })
  expect shelf.height_of([:blanket, :blanket, :flat_cushion]) == 50 + 50 + 45
  expect not shelf.is_usual() and Shelf().is_usual()
}

test "a shelf supplies no more of a prop than it has" {
  expect Shelf().can_supply([:blanket, :firm_cushion, :blanket])
  expect not Shelf().can_supply([:blanket, :blanket, :firm_cushion, :blanket])
}

test "each prop's usual thickness is one that can be chosen" {
  prop = each(Prop.all)
  expect prop.thinnest <= usual_stock(prop).thickness <= prop.thickest
}
