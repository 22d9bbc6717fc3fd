fn burmese(seat: List<Prop>, support: Prop? = none) -> Setup {
  Setup { posture: :burmese, seat, support }
}

test "two knees take two supports, and two feet share one unless it's a block" {
  expect burmese([:blanket], support: :blanket).props() == [:blanket, :blanket, :blanket]
  expect Setup { posture: :chair, seat: [:chair], support: :blanket }.supports() == [:blanket]
  expect Setup { posture: :chair, seat: [:chair], support: :block }.supports() == [:block, :block]
  expect Setup { posture: :bench, seat: [:low_bench], support: :towel }.supports() == [:towel]
}

test "adding, removing or swapping one thing is one change" {
  from = burmese([:blanket, :firm_cushion])
  expect is_one_change(from, burmese([:blanket, :blanket, :firm_cushion]))
  expect is_one_change(from, burmese([:firm_cushion]))
  expect is_one_change(from, burmese([:blanket, :soft_cushion]))
  expect is_one_change(from, burmese([:blanket, :firm_cushion], support: :knee_cushion))
  expect is_one_change(from, Setup { posture: :chair, seat: [:chair] })
}

test "no change, or two at once, isn't one change" {
  from = burmese([:blanket, :firm_cushion])
  expect not is_one_change(from, from)
  expect not is_one_change(from, burmese([:firm_cushion, :blanket]))
  expect not is_one_change(from, burmese([:soft_cushion]))
  expect not is_one_change(from, burmese([:flat_cushion, :soft_cushion]))
  expect not is_one_change(from, burmese([:firm_cushion], support: :knee_cushion))
}

test "the catalog lists each setup once, stacked in order and no more than three high" {
  expect Set.of(catalog).size == catalog.size
  for setup in catalog {
    expect 1 <= setup.seat.size <= 3
    expect setup.seat == setup.seat.sorted_by(prop => Int(prop))
    expect setup.seat.last() != some(:block)
  }
}

test "benches and chairs are used for their own postures alone" {
  for setup in catalog {
    expect setup.seat.has(:chair) == (setup.posture == :chair)
    expect setup.seat.any(prop => prop is :low_bench | :high_bench) == (setup.posture == :bench)
  }
}
