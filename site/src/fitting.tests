import ./helpers { ache_in, all_well, setup, shelf_of, sit }

const on_cushion = Setup { posture: :burmese, seat: [:firm_cushion] }
const on_bench = Setup { posture: :bench, seat: [:low_bench] }

fn settled() -> Fitting {
  var fitting = Fitting()
  sit(edit fitting, on_cushion, all_well)
  fitting
}

test "the first comfortable setup is kept, and a second doesn't replace it" {
  var fitting = settled()
  sit(edit fitting, on_bench, all_well)
  expect fitting.seat() == on_cushion
}

test "a kept seat goes when it hurts or numbs, but not when another setup does" {
  answers = each(ache_in(:knee), Answers { ..all_well, is_numb: true })
  var fitting = settled()
  sit(edit fitting, on_bench, answers)
  expect fitting.seat() == on_cushion
  sit(edit fitting, on_cushion, answers)
  expect fitting.seat() is none
}

test "a kept seat is withheld while its cushion is gone or an injury forbids it" {
  var fitting = settled()
  fitting.set_injury(:knee, :deep)
  expect fitting.seat() is none
  fitting.set_injury(:knee, none)
  expect fitting.seat() == on_cushion
  fitting.shelf = shelf_of([:chair])
  expect fitting.seat() is none
}

test "a fitting reads back as it was saved" {
  var fitting = settled()
  fitting.set_injury(:hip, :moderate)
  sit(edit fitting, setup(:chair, [:chair], support: :block), ache_in(:back))
  fitting.request = :posture(:bench)
  fitting.shelf = shelf_of([:chair, :towel])
  expect json.try_decode<Fitting>(json.encode(fitting)) == fitting
}

test "the latest comfortable setup stands in only while the kept seat is withheld" {
  on_chair = setup(:chair, [:chair])
  var fitting = settled()
  for other in [on_chair, on_bench] { sit(edit fitting, other, all_well) }
  fitting.shelf = shelf_of([:chair, :low_bench])
  expect fitting.seat() == on_bench
  sit(edit fitting, on_bench, Answers { ..all_well, slumps: true })
  expect fitting.seat() == on_chair
  fitting.shelf = Shelf()
  expect fitting.seat() == on_cushion
}
