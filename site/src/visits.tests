// Plays whole visits, in which anything may happen in any order, and checks all that's offered
// against a plain account of the rules that shares no code with the gate.
import ./advice
import ./figure { Body }
import ./fitting { Fitting }
import ./postures { Joint, Onset, Posture, bend }
import ./props { Count, Prop, Sink, Stock, Thickness }
import ./setups { Setup }
import ./trials { Answers, Pain }
import ./wording

type Event =
  | sit(has_gap: Bool, slumps: Bool, is_numb: Bool)
  | hurt(Pain, Joint)
  | recount(Prop, Count)
  | resize(Prop, Thickness, Sink)
  | injure(Joint, Onset?)
  | remeasure(Body)
  | ask_for(Posture)
  | keep_closest

// What the sitter would remember.
type Memory { painful: List<Setup> = [], sharp: List<(Joint, Int)> = [], last: Setup? = none }

fn play(event: Event, edit fitting: Fitting, edit memory: Memory) {
  match event {
    :sit(has_gap, slumps, is_numb) =>
      report(Answers { has_gap, slumps, is_numb }, edit fitting, edit memory)
    :hurt(pain, joint) => report(Answers { pain, places: [joint] }, edit fitting, edit memory)
    :recount(prop, count) => fitting.shelf.set(prop, Stock { ..fitting.shelf.stock(prop), count })
    :resize(prop, thickness, sink) =>
      fitting.shelf.set(prop, Stock { ..fitting.shelf.stock(prop), thickness, sink })
    :injure(joint, onset) => fitting.set_injury(joint, onset)
    :remeasure(body) => fitting.body = body
    :ask_for(posture) => fitting.request = :posture(posture)
    :keep_closest => fitting.kept = advice.closest_so_far(fitting)
  }
}

fn report(answers: Answers, edit fitting: Fitting, edit memory: Memory) {
  next = advice.suggest(fitting) else return
  fitting.record(next.setup, answers)
  memory.last = next.setup
  if answers.pain != :painless { memory.painful.push(next.setup) }
  if answers.pain == :sharp {
    for joint in answers.places { memory.sharp.push((joint, bend(next.setup.posture, joint))) }
  }
}

fn check_offer(setup: Setup, fitting: Fitting, memory: Memory) {
  in_pairs = setup.posture is :burmese | :cross_legged or setup.support == :block
  for prop in Prop.all {
    under_legs = if setup.support != prop { 0 } else if in_pairs { 2 } else { 1 }
    expect setup.seat.count(it => it == prop) + under_legs <= fitting.shelf.stock(prop).count
  }

  expect not memory.painful.has(setup)
  for (joint, angle) in memory.sharp { expect bend(setup.posture, joint) < angle }
  for injury in fitting.injuries { expect bend(setup.posture, injury.joint) < injury.limit() }
}

// How many things a person would have to do to turn one setup into the other.
fn effort(from: Setup, to: Setup) -> Int {
  if from.posture != to.posture { return 1 }
  var spare = copy from.seat, fetched = 0
  for prop in to.seat {
    if spare.find(prop) is some(at) { _ = spare.remove(at) } else { fetched += 1 }
  }

  max(spare.size, fetched) + Int(from.support != to.support)
}

fn check_offers(fitting: Fitting, memory: Memory) {
  if advice.suggest(fitting) is some(next) {
    check_offer(next.setup, fitting, memory)
    expect not wording.headline(next, fitting).is_empty()
    if memory.last is some(last) and next.reason is not :requested | :comfortable {
      expect effort(last, next.setup) == 1
    }
  }

  seat = fitting.seat() else return
  check_offer(seat, fitting, memory)
  if advice.for_long_days(fitting, seat) is some(other) { check_offer(other, fitting, memory) }
}

test "whatever happens in a visit, all that's offered keeps the rules" (events: [Event; 12]) {
  set_time_limit(120s)
  var fitting = Fitting(), memory = Memory {}
  for event in events {
    play(event, edit fitting, edit memory)
    check_offers(fitting, memory)
  }
}
