// Plays whole visits, in which anything may happen in any order, and checks what is and isn't
// offered against a plain account of the rules. That account keeps its own record of the visit. It
// shares only the catalog, the usual sizes, the tables of angles and the figure's range of heights.
import ./advice
import ./figure { Body, fit }
import ./fitting { Fitting }
import ./hall { Hall, SitterId, first_id }
import ./hall_changes { HallChange }
import ./helpers { hall_of }
import ./lengths { centimeters }
import ./postures { Injury, Joint, Onset, Posture, bend }
import ./profile { Request }
import ./profile_changes { ProfileChange }
import ./props { Count, Prop, Shelf, Sink, Stock, Thickness }
import ./setups { Setup, catalog }
import ./shortages
import ./trials { Answers, Draft, Heights, Pain }
import ./wording

// A sharp pain with no joint named is one that's felt elsewhere. A try is picked by its number,
// which wraps around.
type Event =
  | sit(has_gap: Bool, slumps: Bool, is_numb: Bool)
  | sit_at_ease
  | hurt(Pain, Joint?, Joint?)
  | recount(Prop, Count)
  | resize(Prop, Thickness, Sink)
  | reset_shelf
  | injure(Joint, Onset?)
  | remeasure(Body)
  | ask_for(Posture)
  | repeat_try(u8)
  | keep_try(u8)
  | keep_closest
  | start_again

type Sitting { setup: Setup, heights: Heights, answers: Answers }

// What the sitter would remember. `before` has the sittings from before they last started again.
type Memory {
  body: Body = Body {},
  shelf: List<Stock> = usual_shelf(),
  injuries: Map<Joint, Onset?> = Map(),
  sittings: List<Sitting> = [],
  before: List<Sitting> = [],
  asked_for: Request? = none,
  kept: Setup? = none,
}

fn is_at_ease(said: Answers) -> Bool {
  said.pain == :painless and [said.has_gap, said.slumps, said.is_numb].all(it => it == false)
}

// It's small counts that run short, so most of those that are drawn are made small.
fn near_the_edge(drawn: Count) -> Count {
  if drawn > 90 { drawn } else { drawn % 7 }
}

fn usual_shelf() -> List<Stock> { Prop.all.map(prop => Shelf().stock(prop)) }

fn Memory.height(self, prop: Prop) -> Int {
  stock = @shelf[Int(prop)]
  hundredths = stock.thickness * 100 - stock.thickness * stock.sink
  hundredths / 100 + Int(hundredths % 100 >= 50)
}

fn Memory.heights(self, setup: Setup) -> Heights {
  Heights {
    seat: setup.seat.sum(prop => @height(prop)),
    support: setup.support.map(prop => @height(prop)) else 0,
  }
}

fn Memory.has_props_for(self, setup: Setup) -> Bool {
  in_pairs = setup.posture is :burmese | :cross_legged or setup.support == :block
  Prop.all.all(prop => {
    under_legs = if setup.support != prop { 0 } else if in_pairs { 2 } else { 1 }
    setup.seat.count(it => it == prop) + under_legs <= @shelf[Int(prop)].count
  })
}

fn Memory.is_within_1_cm(self, setup: Setup, posture: Posture, other: Heights) -> Bool {
  own = @heights(setup)
  setup.posture == posture
    and -10 < own.seat - other.seat < 10
    and -10 < own.support - other.support < 10
}

// On a chair, knees that are above the hips add 7 degrees for each tenth of the thigh.
fn Memory.bend(self, setup: Setup, joint: Joint) -> Int {
  built = @heights(setup)
  (knees, hips) = (@body.shin + built.support, built.seat + @body.thigh / 5)
  is_folded = setup.posture == :chair and joint is :knee | :hip and knees > hips
  bend(setup.posture, joint) + if is_folded { (knees - hips) * 70 / @body.thigh } else { 0 }
}

fn Memory.is_ruled_out_by(self, sitting: Sitting, setup: Setup) -> Bool {
  (posture, sat_in) = (setup.posture, sitting.setup.posture)
  match sitting.answers.pain {
    :painless => false
    :ache => @is_within_1_cm(setup, sat_in, sitting.heights)
      or @is_within_1_cm(setup, sat_in, @heights(sitting.setup))
    :sharp => posture == sat_in
      or sitting.answers.places.any(joint => @bend(setup, joint) >= bend(sat_in, joint))
  }
}

fn Memory.allows(self, setup: Setup) -> Bool {
  for joint, stated in @injuries {
    onset = stated else continue
    if @bend(setup, joint) >= Injury { joint, onset }.limit() { return false }
  }

  @has_props_for(setup)
    and not @sittings.any(sitting => @is_ruled_out_by(sitting, setup))
    and not @before.any(sitting => @is_ruled_out_by(sitting, setup))
}

fn Memory.kept_seat(self) -> Setup? {
  kept = try @kept
  if @allows(kept) { kept } else { none }
}

fn Memory.seat(self) -> Setup? {
  if @kept_seat() is some(kept) { return kept }
  var judged = List<Setup>()
  for sitting in @sittings.reversed() {
    if judged.has(sitting.setup) { continue }
    if is_at_ease(sitting.answers) and @allows(sitting.setup) { return sitting.setup }
    judged.push(sitting.setup)
  }

  none
}

fn Memory.complaints(self, setup: Setup) -> Int {
  said = (@sittings.last_where(it => it.setup == setup) else panic("it was never tried")).answers
  [said.has_gap, said.slumps, said.is_numb].count(answer => answer == true)
}

fn Memory.earlier_try(self, number: u8) -> Setup? {
  if @sittings.is_empty() { none } else { @sittings[Int(number) % @sittings.size].setup }
}

// A visit, both as the page has saved it and as the sitter remembers it.
type Visit {
  hall: Hall = Hall(),
  id: SitterId = first_id,
  fitting: Fitting = Fitting(),
  memory: Memory = Memory {},
}

fn Visit.save(edit self, change: HallChange) {
  hall_changes.apply(change, edit @hall)
  @fitting = @hall.fitting_of(@id) else panic("the sitter is in the hall")
}

fn Visit.change_profile(edit self, change: ProfileChange) { @save(:change_profile(@id, change)) }

fn Visit.play(edit self, event: Event) {
  match event {
    :sit(has_gap, slumps, is_numb) => @report(Answers { has_gap, slumps, is_numb })
    :sit_at_ease => @report(Answers { has_gap: false, slumps: false, is_numb: false })
    :hurt(pain, first, second) =>
      @report(Answers { pain, places: Joint.all.filter(it => it == first or it == second) })
    :recount(prop, drawn) => {
      count = near_the_edge(drawn)
      @save(:recount(prop, count - @memory.shelf[Int(prop)].count))
      @memory.shelf[Int(prop)].count = count
    }
    :resize(prop, thickness, sink) => {
      @memory.shelf[Int(prop)] = Stock { ..@memory.shelf[Int(prop)], thickness, sink }
      @save(:set_thickness(prop, thickness))
      @save(:set_sink(prop, sink))
    }
    :reset_shelf => {
      @save(:reset_shelf)
      @memory.shelf = usual_shelf()
    }
    :injure(joint, onset) => {
      @change_profile(:set_injury(joint, onset))
      @memory.injuries[joint] = onset
    }
    :remeasure(body) => {
      @change_profile(:set_thigh(body.thigh))
      @change_profile(:set_shin(body.shin))
      @change_profile(:set_knee_lift(body.knee_lift))
      @memory.body = body
      expect @fitting.profile.body == body
    }
    :ask_for(posture) => @ask_for(:posture(posture))
    :repeat_try(number) => if @memory.earlier_try(number) is some(setup) { @ask_for(:setup(setup)) }
    :keep_try(number) => if @memory.earlier_try(number) is some(setup) { @keep(setup) }
    :keep_closest => if advice.closest_so_far(@fitting) is some(setup) { @keep(setup) }
    :start_again => {
      @save(:start_again(@id, @fitting.profile))
      @memory.before.append(replace(edit @memory.sittings, []))
      (@memory.kept, @memory.asked_for) = (none, none)
    }
  }
}

fn Visit.ask_for(edit self, wanted: Request) {
  @change_profile(:request(wanted))
  @memory.asked_for = wanted
}

fn Visit.keep(edit self, setup: Setup) {
  @change_profile(:keep(setup))
  @memory.kept = setup
}

fn Visit.report(edit self, answers: Answers) {
  setup = advice.suggest(@fitting)?.setup else return
  @change_profile(:report(Draft { setup, shelf: @fitting.shelf, answers }))
  @memory.sittings.push(Sitting { setup, heights: @memory.heights(setup), answers })
  @memory.asked_for = none
  if is_at_ease(answers) and @memory.kept_seat() is none { @memory.kept = setup }
  if not is_at_ease(answers) and @memory.kept == setup { @memory.kept = none }
}

// How many things a person would have to do to turn one setup into the other.
fn effort(from: Setup, to: Setup) -> Int {
  if from.posture != to.posture { return 1 }
  var spare = copy from.seat, fetched = 0
  for prop in to.seat {
    if spare.find(prop) is some(at) { _ = spare.remove(at) } else { fetched += 1 }
  }

  max(spare.size, fetched) + Int(from.support != to.support)
}

fn Visit.check(self) {
  allowed = catalog.filter(setup => @memory.allows(setup))
  expect catalog.filter(setup => @fitting.may_offer(setup)) == allowed

  expect @fitting.tries().map(it => it.answers) == @memory.sittings.map(it => it.answers)
  fitted = fit(@fitting.profile.body, @fitting.tries())
  open = allowed.filter(setup => fitted.can_take(setup.posture, @memory.heights(setup)))
  @check_suggestion(open)
  @check_closest()
  expect @fitting.seat() == @memory.seat()
  if @memory.seat() is some(seat) { @check_second_seat(seat, open) }
}

fn Visit.check_suggestion(self, open: [Setup]) {
  suggestion = advice.suggest(@fitting)
  if suggestion is some(next) {
    expect @memory.allows(next.setup) and not wording.headline(next, @fitting).is_empty()
    @check_rise(next)
  } else {
    expect open.all(setup => @memory.sittings.any(it => it.setup.posture == setup.posture))
  }

  match @memory.asked_for {
    some(:setup(wanted)) if @memory.allows(wanted) => expect suggestion?.setup == wanted
    some(:posture(wanted)) if open.any(setup => setup.posture == wanted) =>
      expect suggestion?.setup.posture == wanted
    else => if suggestion is some(next) and @memory.sittings.last() is some(last) {
      is_current = @memory.is_within_1_cm(last.setup, last.setup.posture, last.heights)
      stays = (is_at_ease(last.answers) or not is_current) and @memory.allows(last.setup)
      expect effort(last.setup, next.setup) == if stays { 0 } else { 1 }
      expect (wording.headline(next, @fitting) == "This one fits") == (stays and is_current)
    }
  }
}

// "Higher" and "lower" are what the sitter would see with both setups built side by side today.
fn Visit.check_rise(self, next: advice.Suggestion) {
  last = @memory.sittings.last() else return
  words = wording.explanation(next, @fitting)
  rise = @memory.heights(next.setup).seat - @memory.heights(last.setup).seat
  if rise == 0 or next.reason is not :mends(_) | :eases_ache | :replaces {
    expect not words.contains("You’ll sit")
  } else {
    direction = if rise > 0 { "higher" } else { "lower" }
    expect words.starts_with("You’ll sit {centimeters(rise.abs())} {direction}.")
  }

  // A slump isn't put down to the hips by a change that leaves them no higher.
  if next.reason == :mends(:slump) and next.setup.support == last.setup.support { expect rise > 0 }
}

fn Visit.check_closest(self) {
  candidates = @memory.sittings.map(it => it.setup).filter(setup => @memory.allows(setup))
  match advice.closest_so_far(@fitting) {
    some(closest) => expect candidates.has(closest)
      and candidates.all(other => @memory.complaints(closest) <= @memory.complaints(other))
    none => expect candidates.is_empty()
  }
}

fn Visit.check_second_seat(self, seat: Setup, open: [Setup]) {
  usual = @memory.heights(seat)
  preferences = [
    open.filter(setup => setup.posture.family != seat.posture.family),
    open.filter(setup => setup.posture != seat.posture),
    open.filter(setup => not @memory.is_within_1_cm(setup, seat.posture, usual)),
  ]

  second = advice.for_long_days(@fitting, seat)
  match preferences.first_where(choices => not choices.is_empty()) {
    some(choices) => expect choices.any(setup => setup == second)
    none => expect second is none
  }
}

fn play_and_check(events: [Event]) -> Visit {
  var visit = Visit {}
  for event in events {
    visit.play(event)
    visit.check()
  }

  visit
}

test "whatever happens in a visit, all that's offered keeps the rules" (events: [Event; 12]) {
  set_time_limit(120s)
  _ = play_and_check(events)
}

// Random visits seldom get as far as these do.

test "whatever was said of a cushion, all that's offered once it's resized keeps the rules" (
  thickness: Thickness,
  answers: Answers?,
  is_gone: Bool,
) {
  var visit = Visit {}
  visit.play(:ask_for(:astride))
  if answers is some(said) { visit.report(said) } else { visit.play(:sit_at_ease) }
  for prop in copy visit.memory.sittings[0].setup.seat {
    visit.play(:resize(prop, thickness, 0))
    if is_gone { visit.play(:recount(prop, 0)) }
    visit.check()
  }
}

test "whatever follows three comfortable tries, the card has the seat that's left" (
  events: [Event; 5],
) {
  set_time_limit(120s)
  var visit = Visit {}
  for posture in [Posture.burmese, :chair, :bench] {
    visit.play(:ask_for(posture))
    visit.play(:sit_at_ease)
  }

  visit.play(:repeat_try(0))
  for event in events {
    visit.play(event)
    visit.check()
  }
}

test "whatever was said before starting again, only the pain bears on what follows" (
  said: [Answers; 2],
  events: [Event; 4],
) {
  set_time_limit(120s)
  var visit = Visit {}
  visit.play(:sit_at_ease)
  for answers in said { visit.report(answers) }
  visit.play(:start_again)
  visit.check()
  for event in events {
    visit.play(event)
    visit.check()
  }
}

test "a try that's been kept and asked for is withdrawn when a near twin aches" {
  // The firm cushion settles to 135 mm.
  visit = play_and_check([
    :sit_at_ease,
    :recount(:firm_cushion, 0),
    :resize(:soft_cushion, 139, 0),
    :ask_for(:burmese),
    :sit_at_ease,
    :recount(:firm_cushion, 1),
    :keep_try(1),
    :repeat_try(0),
    :hurt(:ache, none, none),
    :repeat_try(1),
  ])
  expect visit.memory.sittings.map(it => it.heights.seat) == [135, 139, 135]
  expect visit.fitting.profile.kept is not none and visit.fitting.seat() is none
}

test "as sharp pain elsewhere closes one posture after another, the second seat gives way" {
  var events: List<Event> = [:sit_at_ease], seconds = List<Posture?>()
  for posture in [Posture.bench, :astride, :chair, :cross_legged] {
    events.append([:ask_for(posture), :hurt(:sharp, none, none)])
    fitting = play_and_check(events).fitting
    seat = fitting.seat() else panic("the first seat never hurt")
    seconds.push(advice.for_long_days(fitting, seat)?.posture)
  }

  expect seconds == [:chair, :chair, :cross_legged, :burmese]
}

// A day in the hall is three visits that take turns, and share one shelf.

type Who = ann | ben | cy

type HallEvent =
  | goes_on(Who, Event)
  | is_at_ease(Who)
  | takes_seat(Who)
  | takes_second_seat(Who)
  | takes_try(Who, u8)
  | puts_back(Who)
  | is_forgotten(Who)
  | everything_is_put_back

// `held` has a count for each prop.
type Guest { id: SitterId, memory: Memory = Memory {}, held: List<Int> = nothing() }

type Day {
  hall: Hall = hall_of(["ann", "ben", "cy"]),
  owned: List<Stock> = usual_shelf(),
  guests: List<Guest> = Who.all.map(who => Guest { id: who.name }),
}

fn nothing() -> List<Int> { Prop.all.map(_ => 0) }

fn needs_of(setup: Setup, prop: Prop) -> Int {
  in_pairs = setup.posture is :burmese | :cross_legged or prop == :block
  setup.seat.count(it => it == prop) + Int(setup.support == prop) * if in_pairs { 2 } else { 1 }
}

fn Day.in_use(self, prop: Prop) -> Int { @guests.sum(guest => guest.held[Int(prop)]) }

fn Day.visit_of(self, who: Who) -> Visit {
  guest = @guests[Int(who)]
  var memory = Memory { ..guest.memory, shelf: @owned }
  for other in @guests {
    if other.id == guest.id { continue }
    for at, count in other.held { memory.shelf[at].count -= count }
  }

  fitting = @hall.fitting_of(guest.id) else panic("the sitter is in the hall")
  Visit { hall: @hall, id: guest.id, fitting, memory }
}

fn Day.is_accepted(edit self, change: HallChange) -> Bool {
  hall_changes.apply(change, edit @hall) catch _ { return false }
  true
}

fn Day.take_props(edit self, who: Who, wanted: Setup?) {
  setup = wanted else return
  memory = @visit_of(who).memory
  expect @is_accepted(:take_props(@guests[Int(who)].id, setup)) == memory.has_props_for(setup)
  if not memory.has_props_for(setup) { return }
  var held = Prop.all.map(prop => needs_of(setup, prop))
  held[Int(Prop.mat)] = Int(setup.posture != :chair and memory.shelf[Int(Prop.mat)].count > 0)
  @guests[Int(who)].held = held
}

fn Day.play(edit self, event: HallEvent) {
  match event {
    :goes_on(_, :recount(prop, drawn)) => {
      count = near_the_edge(drawn)
      expect @is_accepted(:set_count(prop, count)) == (count >= @in_use(prop))
      if count >= @in_use(prop) { @owned[Int(prop)].count = count }
    }
    :goes_on(_, :resize(prop, thickness, sink)) => {
      expect @is_accepted(:set_thickness(prop, thickness)) and @is_accepted(:set_sink(prop, sink))
      @owned[Int(prop)] = Stock { ..@owned[Int(prop)], thickness, sink }
    }
    :goes_on(_, :reset_shelf) => {
      expect @is_accepted(:reset_shelf)
      @owned = usual_shelf()
      for at, prop in Prop.all { @owned[at].count = max(@owned[at].count, @in_use(prop)) }
    }
    :goes_on(who, own) => {
      var visit = @visit_of(who)
      visit.play(own)
      (@hall, @guests[Int(who)].memory) = (visit.hall, visit.memory)
    }
    :is_at_ease(who) => @play(:goes_on(who, :sit_at_ease))
    :takes_seat(who) => @take_props(who, @visit_of(who).fitting.seat())
    :takes_second_seat(who) => {
      fitting = @visit_of(who).fitting
      if fitting.seat() is some(seat) { @take_props(who, advice.for_long_days(fitting, seat)) }
    }
    // A tab that's behind may still be showing this one.
    :takes_try(who, number) => @take_props(who, @guests[Int(who)].memory.earlier_try(number))
    :puts_back(who) => {
      expect @is_accepted(:put_back(@guests[Int(who)].id))
      @guests[Int(who)].held = nothing()
    }
    :is_forgotten(who) => {
      (id, next) = (copy @guests[Int(who)].id, "{@guests[Int(who)].id}'")
      expect @is_accepted(:forget(id, @visit_of(who).fitting.profile, "nobody"))
      expect @is_accepted(:admit(next)) and @is_accepted(:rename(next, who.name))
      @guests[Int(who)] = Guest { id: next }
    }
    :everything_is_put_back => {
      expect @is_accepted(:put_everything_back)
      for edit guest in @guests { guest.held = nothing() }
    }
  }
}

fn Day.check(self) {
  expect Prop.all.map(prop => @hall.shelf.stock(prop)) == @owned
  for who in Who.all {
    (visit, guest) = (@visit_of(who), @guests[Int(who)])
    expect Prop.all.map(prop => @hall.held_by(guest.id).count(it => it == prop)) == guest.held
    expect Prop.all.map(prop => visit.fitting.shelf.stock(prop)) == visit.memory.shelf
    expect visit.fitting.profile.body == guest.memory.body
    visit.check()
    @check_shortage(who, visit)
  }
}

fn Day.check_shortage(self, who: Who, visit: Visit) {
  (memory, alone) = (visit.memory, Memory { ..visit.memory, shelf: @owned })
  fitted = fit(memory.body, visit.fitting.tries())
  open_alone = catalog.filter(
    setup => alone.allows(setup) and fitted.can_take(setup.posture, alone.heights(setup))
  )
  var missed: List<Setup> = if open_alone.any(setup => memory.has_props_for(setup)) {
    []
  } else {
    open_alone
  }

  of_every_setup = not missed.is_empty()
  of_kept_seat = memory.kept_seat() != alone.kept_seat()
  if of_kept_seat and alone.kept_seat() is some(kept) { missed.push(kept) }
  to_blame = Who.all.filter(
    other => other != who
      and Prop.all.any(
        prop => @guests[Int(other)].held[Int(prop)] > 0
          and missed.any(setup => needs_of(setup, prop) > memory.shelf[Int(prop)].count)
      )
  )

  match shortages.shortage(@hall, visit.id) {
    some(told) => {
      expect (told.of_kept_seat, told.of_every_setup) == (of_kept_seat, of_every_setup)
      expect not to_blame.is_empty()
        and told.holders.map(it => it.name).sorted() == to_blame.map(it => "{it.name}")
    }
    none => expect missed.is_empty()
  }
}

test "whatever three sitters do in turn, each is offered what the rules and the others leave" (
  events: [HallEvent; 20],
  knees_are_hurt: Bool,
) {
  set_time_limit(120s)
  var day = Day {}
  for who in Who.all {
    if knees_are_hurt and who != :cy { day.play(:goes_on(who, :injure(:knee, :deep))) }
    day.play(:is_at_ease(who))
  }

  for event in events {
    day.play(event)
    day.check()
  }
}
