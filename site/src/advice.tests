import ./figure { Body, fit }
import ./helpers {
  ache_in, all_well, on_bench, on_chair, on_cushion, setup, sharp_in, shelf_of, sit,
}
import ./props { Shelf, Stock }
import ./trials { Answers }

const slumping = Answers { ..all_well, slumps: true }

// The fitting of a sitter who gives these answers to the suggestions as they come.
fn after(answers: [Answers], shelf: Shelf = Shelf()) -> Fitting {
  var fitting = Fitting(shelf: shelf)
  for answer in answers {
    next = suggest(fitting) else panic("there was nothing to try")
    sit(edit fitting, next.setup, answer)
  }

  fitting
}

test "a slump is met with a little more height" {
  expect suggest(after([slumping]))
    == Suggestion { setup: setup(:burmese, [:blanket, :firm_cushion]), reason: :mends(:slump) }
}

test "knees in the air get cushions under them when the seat can't go higher" {
  shelf = shelf_of([:firm_cushion, :knee_cushion, :knee_cushion])
  expect suggest(after([Answers { ..all_well, has_gap: true }], shelf: shelf))
    == Suggestion { setup: Setup { ..on_cushion, support: :knee_cushion }, reason: :mends(:gap) }
}

test "an ache is met with a higher seat" {
  expect suggest(after([ache_in(:knee)]))
    == Suggestion { setup: setup(:burmese, [:blanket, :firm_cushion]), reason: :eases_ache }
}

test "sharp pain in the knee leads to gentler postures, and at last to none" {
  expect suggest(after([sharp_in(:knee)]))?.setup.posture == :chair
  expect suggest(after([sharp_in(:knee), sharp_in(:knee)])) is none
}

test "a comfortable sitter is left alone" {
  expect suggest(after([all_well])) == Suggestion { setup: on_cushion, reason: :comfortable }
}

test "a cushion that has left the shelf is replaced" {
  var fitting = after([all_well])
  fitting.shelf = shelf_of([:soft_cushion])
  expect suggest(fitting)
    == Suggestion { setup: setup(:burmese, [:soft_cushion]), reason: :replaces }
}

test "a request is granted only if it's safe" {
  var fitting = after([ache_in(:hip)])
  fitting.profile.request = :posture(:bench)
  expect suggest(fitting) == Suggestion { setup: on_bench, reason: :requested }
  fitting.profile.set_injury(:knee, :moderate)
  expect suggest(fitting)?.setup.posture == :chair
  fitting.profile.set_injury(:knee, none)
  fitting.profile.request = :setup(on_cushion)
  expect suggest(fitting)?.reason == :eases_ache
}

test "when no change is left, the closest painless setup is still there" {
  // One cushion serves for three postures.
  fitting = after([slumping, ache_in(:hip), ache_in(:hip)], shelf: shelf_of([:firm_cushion]))
  expect suggest(fitting) is none
  expect closest_so_far(fitting) == on_cushion
}

test "a long day gets another family of postures, or else whatever difference is left" {
  expect for_long_days(Fitting(), on_cushion) == on_bench

  var injured = Fitting()
  injured.profile.set_injury(:knee, :moderate)
  expect for_long_days(injured, on_chair) == setup(:chair, [:chair], support: :blanket)
  expect for_long_days(Fitting(shelf: shelf_of([:chair])), on_chair) is none
}

test "with one family left, a long day gets its other posture before another height" {
  var fitting = Fitting(shelf: shelf_of([:firm_cushion, :blanket, :low_bench]))
  sit(edit fitting, on_bench, sharp_in(:ankle))
  expect for_long_days(fitting, on_cushion)?.posture == :cross_legged
  sit(edit fitting, setup(:cross_legged, [:firm_cushion]), Answers { pain: :sharp })
  expect for_long_days(fitting, on_cushion) == setup(:burmese, [:blanket, :firm_cushion])
}

// This sitter's real hips, back and circulation are worse than their measurements let on.
fn answer_as(real: Figure, next: Setup, shelf: Shelf, hidden: Int) -> Answers {
  built = trials.heights(next, shelf)
  Answers {
    has_gap: real.trouble(:gap, next.posture, built) > 0,
    slumps: real.trouble(:slump, next.posture, built) + hidden > 0,
    is_numb: real.trouble(:numbness, next.posture, built) + hidden > 0,
  }
}

test "sitters of all sizes, who are stiffer than they measure, are comfortable within six tries" {
  (thigh, shin) = each((350, 400), (430, 490), (520, 590))
  knee_lift = each(20, 140, 260)
  hidden = each(0, 20, 40)
  real = fit(Body { thigh, shin, knee_lift: knee_lift + hidden }, [])
  var fitting = Fitting()
  fitting.profile.body = Body { thigh, shin, knee_lift }
  while fitting.seat() is none {
    expect fitting.tries().size < 6
    next = suggest(fitting) else panic("the guide gave up")
    sit(edit fitting, next.setup, answer_as(real, next.setup, fitting.shelf, hidden))
  }
}

test "a sitter who is never satisfied isn't led round in circles" {
  answers = each(slumping, ache_in(:hip), Answers { has_gap: true, slumps: true, is_numb: true })
  var fitting = Fitting(shelf: shelf_of([:firm_cushion, :blanket, :low_bench, :chair]))
  while suggest(fitting) is some(next) {
    expect not fitting.tries().any(trial => trial.setup == next.setup)
    sit(edit fitting, next.setup, answers)
  }

  expect 5 <= fitting.tries().size <= 15
}

test "the closest try is the one with the fewest complaints, and not the latest" {
  expect closest_so_far(after([slumping, Answers { ..slumping, is_numb: true }])) == on_cushion
}

test "of two tries that were as close, the later is kept" {
  expect closest_so_far(after([slumping, slumping])) == setup(:burmese, [:blanket, :firm_cushion])
}

test "a try is judged by the latest report on it, when looking for the closest" {
  var fitting = Fitting()
  sit(edit fitting, on_cushion, all_well)
  sit(edit fitting, on_cushion, Answers { has_gap: true, slumps: true, is_numb: true })
  sit(edit fitting, on_bench, slumping)
  expect closest_so_far(fitting) == on_bench
}

test "a comfortable cushion that has gone is swapped for another as high, if there is one" {
  // The firm cushion settles to 135 mm, and this soft one to 130.
  var fitting = after([all_well])
  fitting.shelf = shelf_of([:soft_cushion, :chair])
  fitting.shelf.set(:soft_cushion, Stock { count: 1, thickness: 200, sink: 35 })
  expect suggest(fitting)
    == Suggestion { setup: setup(:burmese, [:soft_cushion]), reason: :replaces }
}

test "a cushion that's been raised doesn't make knee cushions the cure for a slump" {
  var fitting = after([Answers { ..ache_in(:hip), slumps: true }])
  fitting.shelf.set(:firm_cushion, Stock { count: 1, thickness: 250, sink: 10 })
  propped = Setup { ..on_cushion, support: :knee_cushion }
  step = Option { setup: propped, heights: heights(propped, fitting.shelf), strain: 0 }
  figure = fitting.profile.figure()
  expect benefit(step, fitting.tries()[0], figure, fitting.shelf) == :eases_ache
}

test "after starting again, old answers count for nothing but the pain in them" (
  said: [Answers; 3],
) {
  var fitting = Fitting()
  for answers in said {
    sat_on = suggest(fitting)?.setup else break
    sit(edit fitting, sat_on, answers)
  }

  fitting.profile.start_again()

  // They're offered the first of a new sitter's choices that hasn't been ruled out.
  open = ranked(Fitting()).filter(option => fitting.may_offer(option.setup))
  expect ranked(fitting) == open
  expect suggest(fitting)
    == open.first().map(it => Suggestion { setup: it.setup, reason: :first_try })
}
