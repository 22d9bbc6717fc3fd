import ./helpers { ache_in, setup, sharp_in, sit }
import ./trials { Draft }

const on_cushion = setup(:burmese, [:firm_cushion])

fn after_an_ache() -> Fitting {
  var saved = Fitting()
  sit(edit saved, on_cushion, ache_in(:hip))
  saved
}

test "a new sitter gets the shelf and none of the answers, whether or not they were saved" {
  var saved = after_an_ache(), backlog = Backlog(), expected = Fitting()
  apply(:recount(:towel, -1), edit saved)
  apply(:recount(:towel, -1), edit expected)
  for change in [Change.recount(:chair, 1), :set_thickness(:block, 60), :set_sink(:blanket, 5)] {
    backlog.add(change)
    apply(change, edit expected)
  }

  backlog.add(:set_injury(:knee, :deep))
  backlog.add(:set_shin(600))
  backlog.forget_sitter(saved)
  expect backlog.applied_to(saved) == expected
}

test "a new sitter who couldn't be saved doesn't erase what's been said in another tab since" {
  var saved = after_an_ache(), backlog = Backlog()
  backlog.forget_sitter(saved)
  (blank, pain) = (Draft { setup: on_cushion, shelf: saved.shelf }, sharp_in(:knee))
  said = each(
    Change.report(Draft { ..blank, answers: pain }),
    :revise(blank, pain),
    :set_injury(:hip, :deep),
  )
  apply(said, edit saved)
  expect backlog.applied_to(saved) == saved
}
