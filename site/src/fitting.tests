import ./helpers { ache_in, all_well, on_bench, on_chair, on_cushion, shelf_of, sit }

fn settled() -> Fitting {
  var fitting = Fitting()
  sit(edit fitting, on_cushion, all_well)
  fitting
}

test "the first comfortable setup is kept, and a second doesn't replace it" {
  var fitting = settled()
  sit(edit fitting, on_bench, all_well)
  expect fitting.seat() == on_cushion
}

test "a kept seat goes when it hurts or numbs, but not when another setup does" {
  answers = each(ache_in(:knee), Answers { ..all_well, is_numb: true })
  var fitting = settled()
  sit(edit fitting, on_bench, answers)
  expect fitting.seat() == on_cushion
  sit(edit fitting, on_cushion, answers)
  expect fitting.seat() is none
}

test "a kept seat is withheld while its cushion is gone or an injury forbids it" {
  var fitting = settled()
  fitting.profile.set_injury(:knee, :deep)
  expect fitting.seat() is none
  fitting.profile.set_injury(:knee, none)
  expect fitting.seat() == on_cushion
  fitting.shelf = shelf_of([:chair])
  expect fitting.seat() is none
}

test "the latest comfortable setup stands in only while the kept seat is withheld" {
  var fitting = settled()
  for other in [on_chair, on_bench] { sit(edit fitting, other, all_well) }
  fitting.shelf = shelf_of([:chair, :low_bench])
  expect fitting.seat() == on_bench
  sit(edit fitting, on_bench, Answers { ..all_well, slumps: true })
  expect fitting.seat() == on_chair
  fitting.shelf = Shelf()
  expect fitting.seat() == on_cushion
}

test "starting again leaves what a new sitter with the same legs and injuries has" {
  var fitting = settled(), fresh = Fitting()
  sit(edit fitting, on_bench, Answers { ..all_well, slumps: true })
  fitting.profile.request = :posture(:chair)
  (fitting.profile.body.knee_lift, fresh.profile.body.knee_lift) = (60, 60)
  fitting.profile.set_injury(:hip, :deep)
  fresh.profile.set_injury(:hip, :deep)
  fitting.profile.start_again()
  expect fitting == fresh
}
