import ./helpers { all_well, setup, trial }
import ./trials { Answers }

fn felt(figure: Figure, posture: Posture, seat: Int, support: Int = 0) -> List<Symptom> {
  figure.symptoms(posture, Heights { seat, support })
}

test "an average sitter is at ease on a firm cushion, a low bench or a chair" {
  figure = fit(Body {}, [])
  expect felt(figure, :burmese, 135) == []
  expect felt(figure, :bench, 160) == []
  expect felt(figure, :chair, 450) == []
  expect felt(figure, :burmese, 28) == [:gap, :slump, :numbness]
}

test "tight hips leave the knees in the air until something is put under them" {
  figure = fit(Body { knee_lift: 220 }, [])
  expect figure.trouble(:gap, :burmese, Heights { seat: 180, support: 0 }) == 220 - 50 - 126
  expect felt(figure, :burmese, 180, support: 49) == []
}

test "short legs dangle from a chair, and long ones slump on it" {
  short = fit(Body { thigh: 360, shin: 400 }, [])
  expect felt(short, :chair, 450) == [:gap, :numbness]
  expect felt(short, :chair, 450, support: 75) == []

  tall = fit(Body { thigh: 500, shin: 580 }, [])
  expect felt(tall, :chair, 450) == [:slump]
  expect felt(tall, :chair, 495) == []
}

test "a slump teaches the figure to want a higher seat, in that family of postures alone" {
  figure = fit(Body {}, [trial(setup(:burmese, [:firm_cushion]), Answers { slumps: true })])
  expect felt(figure, :burmese, 135) == [:slump]
  expect felt(figure, :burmese, 163) == []
  expect felt(figure, :cross_legged, 135).has(:slump)
  expect felt(figure, :bench, 160) == []
}

test "a later answer overrules an earlier one" {
  bench = setup(:bench, [:low_bench])
  numb = trial(bench, Answers { is_numb: true })
  expect felt(fit(Body {}, [numb, trial(bench, all_well)]), :bench, 160) == []
  expect felt(fit(Body {}, [trial(bench, all_well), numb]), :bench, 160) == [:numbness]
}

test "answers that the figure expected change nothing" {
  figure = fit(Body {}, [trial(setup(:burmese, [:firm_cushion]), all_well)])
  expect felt(figure, :burmese, 111) == felt(fit(Body {}, []), :burmese, 111)
}

test "nobody is asked to kneel on one blanket, or to perch on a tower" {
  figure = fit(Body {}, [])
  expect not figure.can_take(:astride, Heights { seat: 28, support: 0 })
  expect not figure.can_take(:burmese, Heights { seat: 300, support: 0 })
  expect figure.can_take(:astride, Heights { seat: 180, support: 0 })
}
