fn burmese(seat: List<Prop>, support: Prop? = none) -> Setup {
  Setup { posture: :burmese, seat, support }
}

test "two knees take two supports, and two feet share one unless it's a block" {
  expect burmese([:blanket], support: :blanket).props() == [:blanket, :blanket, :blanket]
  expect Setup { posture: :chair, seat: [:chair], support: :blanket }.supports() == [:blanket]
  expect Setup { posture: :chair, seat: [:chair], support: :block }.supports() == [:block, :block]
  expect Setup { posture: :bench, seat: [:low_bench], support: :towel }.supports() == [:towel]
}

test "adding, removing or swapping one thing is one change" {
  from = burmese([:blanket, :firm_cushion])
  expect is_one_change(from, burmese([:blanket, :blanket, :firm_cushion]))
  expect is_one_change(from, burmese([:firm_cushion]))
  expect is_one_change(from, burmese([:blanket, :soft_cushion]))
  expect is_one_change(from, burmese([:blanket, :firm_cushion], support: :knee_cushion))
  expect is_one_change(from, Setup { posture: :chair, seat: [:chair] })
}

test "no change, or two at once, isn't one change" {
  from = burmese([:blanket, :firm_cushion])
  expect not is_one_change(from, from)
  expect not is_one_change(from, burmese([:firm_cushion, :blanket]))
  expect not is_one_change(from, burmese([:soft_cushion]))
  expect not is_one_change(from, burmese([:flat_cushion, :soft_cushion]))
  expect not is_one_change(from, burmese([:firm_cushion], support: :knee_cushion))
}

test "the catalog lists each setup once, stacked in order and no more than three high" {
  expect Set.of(catalog).size == catalog.size
  for setup in catalog {
    expect 1 <= setup.seat.size <= 3
    expect setup.seat == setup.seat.sorted_by(prop => Int(prop))
    expect setup.seat.last() != some(:block)
  }
}

test "the catalog has every seat of each posture, with each support and with none" {
  // Of the 34 stacks of up to three soft props, 21 have one round cushion at most, and 30 have two
  // at most. A block goes under those of one or two layers, which are 11 and 14 of them.
  (crossed, astride, padded_base) = (21 + 11, 30 + 14, 6)
  expect Posture.all.map(posture => catalog.count(setup => setup.posture == posture))
    == [crossed * 4, crossed * 4, astride * 2, 2 * padded_base * 2, padded_base * 5]
}

test "benches and chairs are used for their own postures alone" {
  for setup in catalog {
    expect setup.seat.has(:chair) == (setup.posture == :chair)
    expect setup.seat.any(prop => prop is :low_bench | :high_bench) == (setup.posture == :bench)
  }
}
