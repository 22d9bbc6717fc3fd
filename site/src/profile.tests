import ./helpers {
  ache_in, all_well, on_bench, on_chair, on_cushion, setup, sharp_in, shelf_of, sit, trial,
}

test "a profile reads back as it was saved" {
  var fitting = Fitting()
  sit(edit fitting, on_cushion, all_well)
  fitting.profile.set_injury(:hip, :moderate)
  sit(edit fitting, setup(:chair, [:chair], support: :block), ache_in(:back))
  fitting.profile.request = :posture(:bench)
  fitting.profile.shelf_before_halls = shelf_of([:chair, :towel])
  expect json.try_decode<Profile>(json.encode(fitting.profile)) == fitting.profile
}

test "what hurt leaves the list and stays ruled out, however often the sitter starts again" {
  var fitting = Fitting()
  for (sat_on, answers) in [(on_cushion, ache_in(:hip)), (on_bench, sharp_in(:ankle))] {
    sit(edit fitting, on_chair, all_well)
    sit(edit fitting, sat_on, answers)
    expect fitting.tries() == [trial(on_chair, all_well), trial(sat_on, answers)]
    fitting.profile.start_again()
    expect fitting.tries().is_empty() and fitting.seat() is none
    expect json.try_decode<Profile>(json.encode(fitting.profile)) == fitting.profile
  }

  expect fitting.profile.reports
    == [trial(on_cushion, ache_in(:hip)), trial(on_bench, sharp_in(:ankle))]
  expect not fitting.may_offer(on_cushion)
    and fitting.profile.objection(:astride) == :sharp_pain(:ankle)
}

expect json.try_decode<Profile>(`{"unlisted":1}`) is none
