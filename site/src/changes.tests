import ./figure { Body }
import ./helpers { shelf_of }

test "a count stays between none and six, however often it's changed" {
  var fitting = Fitting()
  for _ in 0..7 { apply(:recount(:blanket, 1), edit fitting) }
  expect fitting.shelf.stock(:blanket) == Stock { count: 6, thickness: 40, sink: 30 }
  for _ in 0..7 { apply(:recount(:blanket, -1), edit fitting) }
  expect fitting.shelf.stock(:blanket) == Stock { count: 0, thickness: 40, sink: 30 }
}

test "resetting the shelf changes nothing else" {
  var usual = Fitting()
  usual.body = Body { thigh: 500 }
  usual.set_injury(:hip, :deep)
  usual.kept = Setup { posture: :chair, seat: [:chair] }
  usual.request = :posture(:bench)
  var fitting = copy usual
  fitting.shelf = shelf_of([:towel])
  apply(:reset_shelf, edit fitting)
  expect fitting == usual
}
