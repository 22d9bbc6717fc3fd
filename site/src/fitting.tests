import ./helpers {
  ache_in, all_well, on_bench, on_chair, on_cushion, setup, sharp_in, shelf_of, sit, trial,
}

fn settled() -> Fitting {
  var fitting = Fitting()
  sit(edit fitting, on_cushion, all_well)
  fitting
}

test "the first comfortable setup is kept, and a second doesn't replace it" {
  var fitting = settled()
  sit(edit fitting, on_bench, all_well)
  expect fitting.seat() == on_cushion
}

test "a kept seat goes when it hurts or numbs, but not when another setup does" {
  answers = each(ache_in(:knee), Answers { ..all_well, is_numb: true })
  var fitting = settled()
  sit(edit fitting, on_bench, answers)
  expect fitting.seat() == on_cushion
  sit(edit fitting, on_cushion, answers)
  expect fitting.seat() is none
}

test "a kept seat is withheld while its cushion is gone or an injury forbids it" {
  var fitting = settled()
  fitting.set_injury(:knee, :deep)
  expect fitting.seat() is none
  fitting.set_injury(:knee, none)
  expect fitting.seat() == on_cushion
  fitting.shelf = shelf_of([:chair])
  expect fitting.seat() is none
}

test "a fitting reads back as it was saved" {
  var fitting = settled()
  fitting.set_injury(:hip, :moderate)
  sit(edit fitting, setup(:chair, [:chair], support: :block), ache_in(:back))
  fitting.request = :posture(:bench)
  fitting.shelf = shelf_of([:chair, :towel])
  expect json.try_decode<Fitting>(json.encode(fitting)) == fitting
}

test "the latest comfortable setup stands in only while the kept seat is withheld" {
  var fitting = settled()
  for other in [on_chair, on_bench] { sit(edit fitting, other, all_well) }
  fitting.shelf = shelf_of([:chair, :low_bench])
  expect fitting.seat() == on_bench
  sit(edit fitting, on_bench, Answers { ..all_well, slumps: true })
  expect fitting.seat() == on_chair
  fitting.shelf = Shelf()
  expect fitting.seat() == on_cushion
}

test "starting again leaves what a new sitter with the same legs and injuries has" {
  var fitting = settled(), fresh = Fitting()
  sit(edit fitting, on_bench, Answers { ..all_well, slumps: true })
  fitting.request = :posture(:chair)
  (fitting.body.knee_lift, fresh.body.knee_lift) = (60, 60)
  fitting.set_injury(:hip, :deep)
  fresh.set_injury(:hip, :deep)
  fitting.start_again()
  expect fitting == fresh
}

test "what hurt leaves the list and stays ruled out, however often the sitter starts again" {
  var fitting = Fitting()
  for (sat_on, answers) in [(on_cushion, ache_in(:hip)), (on_bench, sharp_in(:ankle))] {
    sit(edit fitting, on_chair, all_well)
    sit(edit fitting, sat_on, answers)
    expect fitting.listed() == [trial(on_chair, all_well), trial(sat_on, answers)]
    fitting.start_again()
    expect fitting.listed().is_empty() and fitting.seat() is none
    expect json.try_decode<Fitting>(json.encode(fitting)) == fitting
  }

  expect fitting.trials == [trial(on_cushion, ache_in(:hip)), trial(on_bench, sharp_in(:ankle))]
  expect not fitting.may_offer(on_cushion) and fitting.objection(:astride) == :sharp_pain(:ankle)
}

expect json.try_decode<Fitting>(`{"unlisted":1}`) is none
