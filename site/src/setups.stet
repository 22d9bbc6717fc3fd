// A setup is a posture and the props under it. This file says which ones can be built, and when two
// are a single change apart.
import json { Json }
import ./postures { Posture }
import ./props { Prop, Shelf }

// `seat` is stacked from the floor up. `support` goes under the knees when the legs are crossed,
// under the ankles when kneeling, and under the feet on a chair.
pub data Setup is Json { posture: Posture, seat: List<Prop>, support: Prop? = none }

// How many of one prop a setup takes from the shelf, in the words that the claims use.
pub spec fn Setup.needs(self, prop: Prop) -> Int {
  is_paired = @posture is :burmese | :cross_legged or prop == :block
  under_legs = if @support != prop { 0 } else if is_paired { 2 } else { 1 }
  @seat.count(it => it == prop) + under_legs
}

// Each knee needs its own support, and a block is too small for two feet.
pub fn Setup.supports(self) -> List<Prop> {
  prop = @support else return []
  if @posture.family == :crossed or prop == :block { [prop, prop] } else { [prop] }
}

pub fn Setup.props(self) -> List<Prop> {
  claim every prop: Prop { result.count(it => it == prop) == @needs(prop) }

  @seat + @supports()
}

// Whether the shelf has too few of some prop to build both setups at once. One mat does for both.
pub fn share_a_prop(first: Setup, second: Setup, shelf: Shelf) -> Bool {
  claim result == any prop: Prop {
    first.needs(prop) + second.needs(prop) > shelf.stock(prop).count
  }

  not shelf.can_supply(first.props() + second.props())
}

// Every floor posture is on a mat, if the shelf has one.
pub fn Setup.has_mat(self, shelf: Shelf) -> Bool {
  claim if result { shelf.stock(:mat).count > 0 }

  @posture != :chair and shelf.stock(:mat).count > 0
}

spec fn number_of(prop: Prop, stack: [Prop]) -> Int { stack.count(it => it == prop) }

// Whether `to` is `from` with just this taken out and this put in, wherever in the stack they go.
spec fn differ_by(from: [Prop], to: [Prop], taken_out: Prop?, put_in: Prop?) -> Bool {
  every prop: Prop {
    number_of(prop, to) == number_of(prop, from) - Int(taken_out == prop) + Int(put_in == prop)
  }
}

spec fn excess(prop: Prop, stack: [Prop], other: [Prop]) -> Int {
  max(0, number_of(prop, stack) - number_of(prop, other))
}

// The props in `stack` that `other` has no match for.
pub fn beyond(stack: [Prop], other: [Prop]) -> List<Prop> {
  claim every prop: Prop { number_of(prop, result) == excess(prop, stack, other) }

  var left = List<Prop>()
  for at, prop in Prop.all {
    invariant every kind: Prop {
      number_of(kind, left) == if Int(kind) < at { excess(kind, stack, other) } else { 0 }
    }

    spare = stack.count(it => it == prop) - other.count(it => it == prop)
    spec before = left
    for added in 0..spare {
      invariant every kind: Prop {
        number_of(kind, left) == number_of(kind, before) + if kind == prop { added } else { 0 }
      }

      left.push(prop)
    }
  }

  left
}

// A change is a new posture, a new support, or one prop put in, taken out or swapped for another.
pub fn is_one_change(from: Setup, to: Setup) -> Bool {
  claim if from.posture != to.posture {
    result
  } else if from.support != to.support {
    result == differ_by(from.seat, to.seat, none, none)
  } else {
    result == any taken_out: Prop? {
      any put_in: Prop? {
        taken_out != put_in and differ_by(from.seat, to.seat, taken_out, put_in)
      }
    }
  }

  if from.posture != to.posture { return true }
  (removed, added) = (beyond(from.seat, to.seat), beyond(to.seat, from.seat))
  proof size_is_sum_of_numbers(removed)
  proof size_is_sum_of_numbers(added)
  prove if removed.size <= 1 and added.size <= 1 {
    differ_by(from.seat, to.seat, removed.first(), added.first())
  }

  if from.support != to.support {
    removed.size + added.size == 0
  } else {
    max(removed.size, added.size) == 1
  }
}

proof fn size_is_sum_of_numbers(stack: [Prop]) {
  claim stack.size == Prop.all.sum(prop => number_of(prop, stack))

  if stack.size > 0 { size_is_sum_of_numbers(stack[..stack.size - 1]) }
}

// Every setup that's steady enough to sit on, whatever a particular shelf holds.
pub const catalog: List<Setup> = Posture.all.flat_map(setups_for)

fn setups_for(posture: Posture) -> List<Setup> {
  var setups = List<Setup>()
  for seat in seats_for(posture) {
    setups.push(Setup { posture, seat })
    for prop in supports_for(posture) { setups.push(Setup { posture, seat, support: prop }) }
  }

  setups
}

fn supports_for(posture: Posture) -> List<Prop> {
  match posture.family {
    :crossed => [:knee_cushion, :blanket, :block]
    :kneeling => [:towel]
    :seated => [:blanket, :flat_cushion, :block, :firm_cushion]
  }
}

fn seats_for(posture: Posture) -> List<List<Prop>> {
  match posture {
    :burmese | :cross_legged => cushion_stacks().filter(stack => stack.count(is_round) <= 1)
    :astride => cushion_stacks()
    :bench => padded(:low_bench) + padded(:high_bench)
    :chair => padded(:chair)
  }
}

fn is_round(prop: Prop) -> Bool { prop is :firm_cushion | :soft_cushion }

// A stack is at most three props high. A block only goes at the bottom, with something soft on it.
fn cushion_stacks() -> List<List<Prop>> {
  soft: List<Prop> = [:blanket, :flat_cushion, :firm_cushion, :soft_cushion]
  var stacks = List<List<Prop>>()
  for stack in stacks_of(soft, 3) {
    if stack.size < 3 { stacks.push([Prop.block] + stack) }
    if stack.count(is_round) < 3 { stacks.push(stack) }
  }

  stacks
}

// A bench or a chair, bare or with up to two flat things on it.
fn padded(base: Prop) -> List<List<Prop>> {
  var stacks: List<List<Prop>> = [[base]]
  for pads in stacks_of([:blanket, :flat_cushion], 2) { stacks.push([base] + pads) }
  stacks
}

// Every way to choose from one to `most` of these props, with repeats, in the order given.
fn stacks_of(choices: [Prop], most: Int) -> List<List<Prop>> {
  var stacks = List<List<Prop>>()
  if most == 0 { return stacks }
  for i, bottom in choices {
    stacks.push([bottom])
    for rest in stacks_of(choices[i..], most - 1) { stacks.push([bottom] + rest) }
  }

  stacks
}
