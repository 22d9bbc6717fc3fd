import ./figure { Body }
import ./fitting { Fitting }
import ./hall { Refusal, first_id }
import ./helpers { shelf_of }
import ./props { Stock }
import ./setups { Setup }

test "a count stays between none and 99, however often it's changed" {
  var hall = Hall()
  for _ in 0..97 { apply(:recount(:blanket, 1), edit hall) }
  expect apply(:recount(:blanket, 1), edit hall) fails Refusal.count_is_too_high
  expect hall.shelf.stock(:blanket) == Stock { count: 99, thickness: 40, sink: 30 }
  for _ in 0..99 { apply(:recount(:blanket, -1), edit hall) }
  expect apply(:recount(:blanket, -1), edit hall) fails Refusal.not_a_count
  expect hall.shelf.stock(:blanket) == Stock { count: 0, thickness: 40, sink: 30 }
}

test "resetting the shelf changes nothing else" {
  var usual = Fitting()
  usual.profile.body = Body { thigh: 500 }
  usual.profile.set_injury(:hip, :deep)
  usual.profile.kept = Setup { posture: :chair, seat: [:chair] }
  usual.profile.request = :posture(:bench)
  var fitting = copy usual
  fitting.shelf = shelf_of([:towel])
  var hall = Hall(fitting)
  apply(:reset_shelf, edit hall)
  expect hall == Hall(usual) and hall.fitting_of(first_id) == usual
}
