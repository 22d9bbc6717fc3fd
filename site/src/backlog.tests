import ./helpers { ache_in, setup, sharp_in }

const on_cushion = setup(:burmese, [:firm_cushion])

fn after_an_ache() -> Fitting {
  var saved = Fitting()
  saved.record(on_cushion, ache_in(:hip))
  saved
}

test "a new sitter gets the shelf and none of the answers, whether or not they were saved" {
  var saved = after_an_ache(), backlog = Backlog(), expected = Fitting()
  apply(:recount(:towel, -1), edit saved)
  apply(:recount(:towel, -1), edit expected)
  for change in [Change.recount(:chair, 1), :set_thickness(:block, 60), :set_sink(:blanket, 5)] {
    backlog.add(change)
    apply(change, edit expected)
  }

  backlog.add(:set_injury(:knee, :deep))
  backlog.add(:set_shin(600))
  backlog.forget_sitter(saved)
  expect backlog.applied_to(saved) == expected
}

test "a new sitter who couldn't be saved doesn't erase what's been said in another tab since" {
  var saved = after_an_ache(), backlog = Backlog()
  backlog.forget_sitter(saved)
  apply(each(Change.report(on_cushion, sharp_in(:knee)), :set_injury(:hip, :deep)), edit saved)
  expect backlog.applied_to(saved) == saved
}
