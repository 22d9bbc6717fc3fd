import ./helpers { ache_in, all_well, on_cushion, setup, sharp_in, shelf_of, trial }
import ./props { Stock }
import ./trials { Answers }

fn open_postures(injuries: [Injury], trials: [Trial]) -> List<Posture> {
  Posture.all.filter(posture => objection(posture, injuries, trials) is none)
}

fn open_after(posture: Posture, answers: Answers) -> List<Posture> {
  open_postures([], [trial(setup(posture, [:firm_cushion]), answers)])
}

test "a prop can't be both sat on and put under a knee" {
  wanted = setup(:burmese, [:blanket, :firm_cushion], support: :blanket)
  expect not may_offer(wanted, Body {}, shelf_of([:firm_cushion, :blanket, :blanket]), [], [])
  expect may_offer(wanted, Body {}, shelf_of([:firm_cushion, :blanket, :blanket, :blanket]), [], [])
}

test "an ache rules out that setup, and leaves the rest of its posture" {
  tried = [trial(on_cushion, ache_in(:knee))]
  expect not may_offer(on_cushion, Body {}, Shelf(), [], tried)
  expect may_offer(setup(:burmese, [:blanket, :firm_cushion]), Body {}, Shelf(), [], tried)
}

test "a setup that hurt stays out after a good report, or once its cushion is remeasured" {
  tried = [trial(on_cushion, ache_in(:knee)), trial(on_cushion, all_well)]
  var shelf = Shelf()
  shelf.set(:firm_cushion, Stock { count: 1, thickness: 220, sink: 0 })
  expect not may_offer(on_cushion, Body {}, shelf, [], tried)
}

test "other props that add up to the seat that hurt are out too" {
  // The firm cushion settles to 135 mm, and the soft one on a blanket to 139.
  tried = [trial(on_cushion, ache_in(:hip))]
  expect not may_offer(setup(:burmese, [:blanket, :soft_cushion]), Body {}, Shelf(), [], tried)
  expect may_offer(setup(:burmese, [:soft_cushion]), Body {}, Shelf(), [], tried)
}

test "a seat or a support has to be a whole centimeter from the one that hurt" {
  (offset, is_allowed) = each((-10, true), (-9, false), (0, false), (9, false), (10, true))
  pain = each(ache_in(:knee), Answers { pain: :ache })

  // The firm cushion settles to 135 mm, and a knee cushion to 49.
  tried = [trial(Setup { ..on_cushion, support: :knee_cushion }, pain)]
  var shelf = Shelf()
  shelf.set(:soft_cushion, Stock { count: 1, thickness: 135 + offset, sink: 0 })
  shelf.set(:blanket, Stock { count: 2, thickness: 49 + offset, sink: 0 })
  other_seat = setup(:burmese, [:soft_cushion], support: :knee_cushion)
  expect may_offer(other_seat, Body {}, shelf, [], tried) == is_allowed
  expect may_offer(Setup { ..on_cushion, support: :blanket }, Body {}, shelf, [], tried)
    == is_allowed
  expect may_offer(Setup { ..other_seat, posture: :cross_legged }, Body {}, shelf, [], tried)
}

test "sharp pain rules out every posture that bends the joint as far" {
  expect open_after(:burmese, sharp_in(:knee)) == [:chair]
  expect open_after(:bench, sharp_in(:knee)) == [:chair]
  expect open_after(:cross_legged, sharp_in(:knee)) == [:chair]
  expect open_after(:chair, sharp_in(:knee)) == []
  expect open_after(:bench, sharp_in(:ankle)) == [:burmese, :cross_legged, :chair]
  expect open_after(:burmese, sharp_in(:hip)) == [:astride, :bench, :chair]
  expect open_after(:chair, sharp_in(:back)) == [:astride, :bench]
}

test "sharp pain in two joints protects both" {
  expect open_after(:burmese, Answers { pain: :sharp, places: [:ankle, :hip] }) == [:chair]
}

test "sharp pain somewhere else rules out the posture that it came in" {
  expect open_after(:bench, Answers { pain: :sharp }) == [:burmese, :cross_legged, :astride, :chair]
}

test "an injury rules out more the sooner it's felt" {
  expect open_postures([Injury { joint: :knee, onset: :deep }], []) == [:chair]
  expect open_postures([Injury { joint: :knee, onset: :moderate }], []) == [:chair]
  expect open_postures([Injury { joint: :knee, onset: :slight }], []) == []
  expect open_postures([Injury { joint: :hip, onset: :moderate }], []) == [:astride, :bench]
}

test "other props that add up to the seat that hurt are out, once its cushion is remeasured" {
  // The firm cushion turns out to settle to 162 mm, and the soft one on a flat one comes to 156.
  tried = [trial(on_cushion, ache_in(:hip))]
  var shelf = Shelf()
  shelf.set(:firm_cushion, Stock { count: 1, thickness: 180, sink: 10 })
  expect not may_offer(setup(:burmese, [:flat_cushion, :soft_cushion]), Body {}, shelf, [], tried)

  // It may be a new cushion, so the height that was recorded still counts too.
  expect not may_offer(setup(:burmese, [:blanket, :soft_cushion]), Body {}, shelf, [], tried)
  expect may_offer(setup(:burmese, [:soft_cushion]), Body {}, shelf, [], tried)
}
