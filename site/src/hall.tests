import ./helpers { ache_in, hall_of, on_bench, on_chair, on_cushion, setup, shelf_of, sit }
import ./trials { Draft }

fn names(hall: Hall) -> List<Text> { hall.sitters.values().map(it => it.name).sorted() }

test "an earlier fitting becomes the first sitter, and its shelf the hall's" {
  var fitting = Fitting(shelf: shelf_of([:firm_cushion, :chair]))
  sit(edit fitting, on_cushion, ache_in(:knee))
  var hall = Hall(fitting)
  hall.admit("next")
  expect names(hall) == ["Sitter 1", "Sitter 2"] and hall.fitting_of(first_id) == fitting
  expect hall.fitting_of("next") == Fitting(shelf: fitting.shelf)
}

test "a new sitter gets the lowest number that's free, in any case" {
  var hall = hall_of(["Sitter 1", "Sitter 3", "SITTER 4"])
  for id in ["a", "b"] { hall.admit(id) }
  expect ["a", "b"].map(id => hall.sitters[id].name) == ["Sitter 2", "Sitter 5"]
}

test "the fifty-first sitter is refused" {
  var hall = Hall()
  for number in 2..=50 { hall.admit("{number}") }
  full = copy hall
  expect hall.admit("51") fails Refusal.hall_is_full
  expect hall == full and hall.sitters["50"].name == "Sitter 50"
}

test "a name has 1 to 30 characters once trimmed, and is unique whatever its case" {
  var hall = hall_of(["Zoë", "Ben"])
  expect hall.rename("Ben", " ZOË ") fails Refusal.name_is_taken("Zoë")
  expect hall.rename("Ben", "zoe\u{308}") fails Refusal.name_is_taken("Zoë")
  expect hall.rename("Ben", " \u{a0}\t") fails Refusal.name_is_blank
  expect hall.rename("Ben", "b".repeat(31)) fails Refusal.name_is_too_long
  expect names(hall) == ["Ben", "Zoë"]
  longest = each("b", "é", "e\u{301}").repeat(30)
  hall.rename("Ben", " {longest}\u{a0}")
  hall.rename("Zoë", "ZOË")
  expect hall.sitters["Ben"].name == longest and hall.sitters["Zoë"].name == "ZOË"
}

test "an ache is the sitter's own, and goes with them" {
  var hall = hall_of(["Ann", "Ben"])
  ache = ProfileChange.report(Draft { setup: on_cushion, shelf: Shelf(), answers: ache_in(:knee) })
  hall.change_profile("Ann", ache)
  expect ["Ann", "Ben"].map(id => hall.fitting_of(id)?.may_offer(on_cushion)) == [false, true]
  expect hall.forget("Ann", Profile(), "fresh") fails Refusal.has_said_more("Ann")
  hall.forget("Ann", copy hall.sitters["Ann"].profile, "fresh")
  expect hall.change_profile("Ann", ache) fails Refusal.no_such_sitter
  expect names(hall) == ["Ben"] and hall.fitting_of("Ben") == Fitting()
}

test "forgetting the last sitter leaves a fresh one" {
  var hall = hall_of(["Ann"])
  hall.change_profile("Ann", :set_shin(600))
  hall.forget("Ann", Profile(), "fresh")
  expect names(hall) == ["Sitter 1"] and hall.fitting_of("fresh") == Fitting()
}

test "the last opened is of those who are left" {
  var hall = hall_of(["Ann", "Ben", "Cy"])
  expect hall.last_opened() == "Cy"
  for id in ["Ben", "Ann"] { hall.open(id) }
  expect hall.last_opened() == "Ann"
  hall.forget("Ann", Profile(), "fresh")
  expect hall.last_opened() == "Ben"
}

test "taking a seat takes its supports, and a mat if it's on the floor and one is free" {
  var hall = hall_of(["Ann", "Ben", "Cy"])
  hall.take_props("Cy", setup(:chair, [:chair], support: :block))
  hall.take_props("Ann", setup(:burmese, [:firm_cushion], support: :blanket))
  hall.take_props("Ben", on_bench)
  expect ["Ann", "Ben", "Cy"].map(id => hall.held_by(id))
    == [[:firm_cushion, :blanket, :blanket, :mat], [:low_bench], [:chair, :block, :block]]
}

test "what a sitter holds is theirs to use, and to exchange" {
  var hall = hall_of(["Ann", "Ben"])
  hall.take_props("Ann", on_cushion)
  expect hall.fitting_of("Ann") == Fitting()
    and hall.fitting_of("Ben")?.may_offer(on_cushion) == false
  hall.take_props("Ann", setup(:burmese, [:blanket, :firm_cushion]))
  hall.take_props("Ann", on_bench)
  expect hall.held_by("Ann") == [:low_bench, :mat]
  expect hall.fitting_of("Ben")?.may_offer(on_cushion) == true
}

test "props that are short are refused whole, naming those who hold the ones that are short" {
  var hall = hall_of(["Ann", "Ben", "Cy"])
  hall.take_props("Ann", setup(:burmese, [:blanket, :firm_cushion]))
  hall.take_props("Ben", setup(:bench, [:low_bench, :blanket]))
  hall.take_props("Cy", setup(:chair, [:chair, :flat_cushion]))
  before = copy hall
  expect hall.take_props(
    "Ben",
    setup(:burmese, [:flat_cushion, :soft_cushion], support: :blanket),
  ) fails Refusal.props_are_in_use([Holder { name: "Ann", props: [:blanket] }])
  expect hall.take_props("Ben", setup(:astride, [
    :soft_cushion, :soft_cushion,
  ])) fails Refusal.props_are_gone
  expect hall == before
}

test "a count stays at or above the number in use, even through a reset" {
  var hall = hall_of(["Ann", "Ben"])
  hall.set_count(:chair, 5)
  hall.resize(:chair, 500, 0)
  for id in ["Ann", "Ben"] { hall.take_props(id, on_chair) }
  expect hall.set_count(:chair, 1) fails Refusal.count_is_below_use(_)
  hall.reset_shelf()
  expect hall.shelf.stock(:chair) == Stock { count: 2, thickness: 450, sink: 0 }
  hall.forget("Ann", Profile(), "fresh")
  hall.reset_shelf()
  expect hall.shelf.is_usual() and hall.held_by("Ben") == [:chair]
}

test "a saved hall can't be read if more is held than is owned" {
  var hall = hall_of(["Ann"])
  hall.take_props("Ann", on_chair)
  text = json.encode(hall)
  expect json.try_decode<Hall>(text) == hall
  expect json.try_decode<Hall>(text.replace(`["chair"]`, `["chair","chair"]`)) is none
}
