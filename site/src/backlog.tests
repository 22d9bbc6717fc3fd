import ./fitting { Fitting }
import ./hall { first_id }
import ./helpers { ache_in, all_well, on_bench, on_cushion, sharp_in, sit }
import ./profile_changes { ProfileChange }

fn after_an_ache() -> Hall {
  var fitting = Fitting()
  sit(edit fitting, on_cushion, ache_in(:hip))
  Hall(fitting)
}

// As the page does, this opens the fresh sitter who is left.
fn forget_first(edit backlog: Backlog, saved: Hall) {
  backlog.add(:forget(first_id, backlog.applied_to(saved).sitters[first_id].profile, "fresh"))
  backlog.add(:admit("fresh"))
}

test "a fresh sitter gets the shelf and none of the answers, whether or not they were saved" {
  var saved = after_an_ache(), backlog = Backlog(), expected = Hall()
  apply(:recount(:towel, -1), edit saved)
  apply(:recount(:towel, -1), edit expected)
  for change in [
    HallChange.recount(:chair, 1), :set_thickness(:block, 60), :set_sink(:blanket, 5),
  ] {
    backlog.add(change)
    apply(change, edit expected)
  }

  backlog.add(:change_profile(first_id, :set_injury(:knee, :deep)))
  backlog.add(:change_profile(first_id, :set_shin(600)))
  forget_first(edit backlog, saved)
  now = backlog.applied_to(saved)
  expect now.sitters.keys() == ["fresh"]
    and now.fitting_of("fresh") == expected.fitting_of(first_id)
}

test "forgetting that couldn't be saved doesn't erase what's been said in another tab since" {
  var saved = after_an_ache(), backlog = Backlog()
  forget_first(edit backlog, saved)
  backlog.add(:change_profile("fresh", :set_injury(:ankle, :deep)))
  (blank, pain) = (Draft { setup: on_cushion, shelf: saved.shelf }, sharp_in(:knee))
  said = each(
    ProfileChange.report(Draft { ..blank, answers: pain }),
    :revise(blank, pain),
    :set_injury(:hip, :deep),
  )
  apply(:change_profile(first_id, said), edit saved)
  now = backlog.applied_to(saved)
  expect now.fitting_of(first_id) == saved.fitting_of(first_id)
  expect now.fitting_of("fresh")?.profile.onset(:ankle) == :deep
  expect backlog.drop_refused(saved) == [:has_said_more("Sitter 1")]
  expect backlog.applied_to(saved) == now and backlog.drop_refused(saved) == []
}

test "starting again that couldn't be saved clears nothing that's been said in another tab since" {
  var saved = after_an_ache(), backlog = Backlog()
  backlog.add(:start_again(first_id, saved.sitters[first_id].profile))
  said = each(
    ProfileChange.report(Draft { setup: on_bench, shelf: saved.shelf, answers: all_well }),
    :report(Draft { setup: on_bench, shelf: saved.shelf, answers: sharp_in(:knee) }),
    :keep(on_bench),
    :request(:posture(:chair)),
  )
  apply(:change_profile(first_id, said), edit saved)
  expect backlog.applied_to(saved) == saved
  expect backlog.drop_refused(saved) == [:fitting_has_changed("Sitter 1")] and backlog.is_empty()
}

test "starting again that couldn't be saved goes ahead beside changes that it doesn't clear" {
  var saved = after_an_ache(), backlog = Backlog()
  backlog.add(:start_again(first_id, saved.sitters[first_id].profile))
  change = each(
    HallChange.change_profile(first_id, :set_injury(:hip, :deep)),
    :change_profile(first_id, :set_knee_lift(60)),
    :change_profile(
      first_id,
      :revise(Draft { setup: on_bench, shelf: saved.shelf }, sharp_in(:knee)),
    ),
    :take_props(first_id, on_bench),
    :recount(:towel, -1),
  )
  apply(change, edit saved)
  (was, now) = (saved.sitters[first_id].profile, backlog.applied_to(saved))
  own = now.sitters[first_id].profile
  expect backlog.drop_refused(saved) == [] and own.tries().is_empty()
  expect (own.body, own.injuries, own.drafts) == (was.body, was.injuries, was.drafts)
  expect now.held == saved.held and now.shelf == saved.shelf
}
