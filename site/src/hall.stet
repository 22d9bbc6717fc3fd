// Everyone who has been fitted, the shelf that they share, and who holds what from it.
import json { Json }
import unicode
import ./fitting { Fitting }
import ./profile { Profile }
import ./profile_changes { ProfileChange }
import ./props { Count, Prop, Shelf, Sink, Stock, Thickness }
import ./setups { Setup }

pub const most_sitters = 50
pub const longest_name = 30

// An id is drawn at random and never used again, so an answer can't reach someone who has taken a
// forgotten sitter's name or place.
pub type SitterId = Text

// Tabs have to agree on the first sitter before anything has been saved.
pub const first_id: SitterId = "first"

// The sitter who was opened last has the highest `turn`.
pub data Sitter { name: Text, profile: Profile = Profile(), turn: Int = 0 }
pub Sitter is Json { profile as "fitting" }

// Someone who holds props that are wanted, and which of those they hold.
pub data Holder { name: Text, props: List<Prop> }

pub type Refusal =
  | hall_is_full
  | no_such_sitter
  | has_said_more(name: Text)
  | fitting_has_changed(name: Text)
  | name_is_blank
  | name_is_too_long
  | name_is_taken(name: Text)
  | not_a_count
  | count_is_too_high
  | count_is_below_use(List<Holder>)
  | props_are_in_use(List<Holder>)
  | props_are_gone

// `shelf` is all that the hall owns, whether or not it's held. A tab goes by `saved_at` to tell
// what a crash had taken from what another tab has just done.
pub type Hall {
  pub readonly shelf: Shelf,
  pub readonly sitters: Map<SitterId, Sitter>,
  pub readonly held: Map<SitterId, List<Prop>> = Map(),
  pub readonly saved_at: Moment? = none,
}
  claim 1 <= @sitters.size <= most_sitters
  // Sitters never hold more of a prop than the hall owns, and nobody who has gone holds any.
  claim every prop in Prop.all {
    @held.values().sum(props => props.count(it => it == prop)) <= @shelf.stock(prop).count
  }
  claim every id, _ in @held { @sitters.has(id) }
  // A change that's refused is refused whole, and no change gives two sitters the same name.
  claim every method {
    if fails { identical(self, old self) }
  }
  claim every method {
    if are_named_apart(old @sitters) { are_named_apart(@sitters) }
  }

pub Hall is Json

// A hall of one, which is how a fitting from before there were halls is carried on.
pub fn Hall.new(take fitting: Fitting = Fitting()) -> Hall {
  claim result.fitting_of(first_id) is some(carried) and identical(carried, old fitting)
  claim result.held.is_empty() and result.sitters.size == 1

  Fitting { profile, shelf } = take fitting
  var sitters = Map<SitterId, Sitter>()
  sitters[first_id] = Sitter { name: "Sitter 1", profile }
  Hall { shelf, sitters }
}

pub fn Hall.stamp(edit self, now: Moment) {
  claim identical(self, Hall { ..old self, saved_at: now })

  @saved_at = now
}

pub fn Hall.held_by(self, id: SitterId) -> List<Prop> { @held.get(id) else [] }

pub fn Hall.in_use(self, prop: Prop) -> Int {
  @held.values().sum(props => props.count(it => it == prop))
}

// How many of a prop everyone but this sitter holds, in the words that the claims use.
pub spec fn Hall.held_by_others(self, id: SitterId, prop: Prop) -> Int {
  all = @held.values().sum(props => props.count(it => it == prop))
  if @held.get(id) is some(own) { all - own.count(it => it == prop) } else { all }
}

pub spec fn Hall.left_for(self, id: SitterId, prop: Prop) -> Int {
  @shelf.stock(prop).count - @held_by_others(id, prop)
}

// What the hall owns, less what others hold.
pub fn Hall.shelf_for(self, id: SitterId) -> Shelf {
  claim every prop: Prop {
    (left, owned) = (result.stock(prop), @shelf.stock(prop))
    left.count == @left_for(id, prop)
      and left.thickness == owned.thickness
      and left.sink == owned.sink
  }

  // Someone who has the hall to themselves has the whole shelf, whatever they hold.
  claim if every prop: Prop { @held_by_others(id, prop) == 0 } { identical(result, @shelf) }

  var left = @shelf
  for at, prop in Prop.all {
    invariant every kind: Prop {
      (now, owned) = (left.stock(kind), @shelf.stock(kind))
      now.count == (if Int(kind) < at { @left_for(id, kind) } else { owned.count })
        and now.thickness == owned.thickness
        and now.sink == owned.sink
    }

    stock = @shelf.stock(prop)
    theirs = @in_use(prop) - @held_by(id).count(it => it == prop)
    if theirs > 0 {
      left.set(prop, Stock { ..stock, count: stock.count - theirs })
    }
  }

  left
}

pub fn Hall.fitting_of(self, id: SitterId) -> Fitting? {
  claim (result is none) == not @sitters.has(id)
  claim if result is some(own) {
    identical(own.shelf, @shelf_for(id)) and identical(own.profile, @sitters[id].profile)
  }

  Fitting { profile: (try @sitters.get(id)).profile, shelf: @shelf_for(id) }
}

pub fn Hall.last_opened(self) -> SitterId {
  @sitters.keys().max_by(id => @sitters[id].turn) else panic("a hall is never empty")
}

pub fn Hall.open(edit self, id: SitterId) {
  if not @sitters.has(id) { fail Refusal.no_such_sitter }
  latest = @sitters[@last_opened()].turn
  @sitters[id].turn = latest + 1
}

// Adds a sitter, unless they're here already, and opens them.
pub fn Hall.admit(edit self, id: SitterId) {
  claim fails == (old @sitters.size == 50 and not (old @sitters).has(id))
  claim if succeeds and not (old @sitters).has(id) {
    @sitters.get(id) is some(added) and identical(added.profile, Profile()) and not @held.has(id)
  }

  if not @sitters.has(id) {
    if @sitters.size == most_sitters { fail Refusal.hall_is_full }
    @sitters[id] = Sitter { name: "Sitter {@lowest_free_number()}" }
  }

  @open(id)
}

fn Hall.lowest_free_number(self) -> Int {
  claim result >= 1 and not @has_name("Sitter {result}")
  claim every lower in 1..result { @has_name("Sitter {lower}") }

  var number = 1
  while @has_name("Sitter {number}") { number += 1 }
  number
}

fn Hall.has_name(self, name: Str) -> Bool {
  @sitters.any((_, sitter) => is_same_name(sitter.name, name))
}

spec fn are_named_apart(sitters: Map<SitterId, Sitter>) -> Bool {
  every id, one in sitters {
    every other_id, other in sitters {
      id == other_id or unicode.name_key(one.name) != unicode.name_key(other.name)
    }
  }
}

fn is_same_name(a: Str, b: Str) -> Bool { unicode.name_key(a) == unicode.name_key(b) }

pub fn Hall.rename(edit self, id: SitterId, typed: Str) {
  claim every other, was in old @sitters {
    other == id or (@sitters.get(other) is some(now) and identical(now, was))
  }

  name = unicode.trim(typed)
  if name.is_empty() { fail Refusal.name_is_blank }
  if unicode.grapheme_count(name) > longest_name { fail Refusal.name_is_too_long }
  for other_id, other in @sitters {
    if other_id != id and is_same_name(other.name, name) { fail Refusal.name_is_taken(other.name) }
  }

  if not @sitters.has(id) { fail Refusal.no_such_sitter }
  @sitters[id].name = name
}

// `seen` is their profile as it was when this was confirmed, since nobody has agreed to erase what
// they've said after that. If they're the last, `successor` is the fresh sitter who is left.
pub fn Hall.forget(edit self, id: SitterId, seen: Profile, successor: SitterId) {
  claim every other, was in old @sitters {
    other == id or (@sitters.get(other) is some(now) and identical(now, was))
  }

  sitter = @sitters.get(id) else return
  now = sitter.profile
  is_all_seen = now.has_same_reports(seen)
    and now.injuries == seen.injuries
    and now.drafts.all(draft => seen.drafts.has(draft))
  if not is_all_seen { fail Refusal.has_said_more(sitter.name) }

  @put_back(id)
  _ = @sitters.swap_remove(id)
  if @sitters.is_empty() { @sitters[successor] = Sitter { name: "Sitter 1" } }
}

pub fn Hall.change_profile(edit self, id: SitterId, change: ProfileChange) {
  claim every other, was in old @sitters {
    other == id or (@sitters.get(other) is some(now) and identical(now, was))
  }

  if not @sitters.has(id) { fail Refusal.no_such_sitter }
  left = @shelf_for(id)
  profile_changes.apply(change, edit @sitters[id].profile, left)
}

// `seen` is their profile as it was when this was confirmed. Nobody has agreed to clear anything
// else, so this is refused if their tries, their kept seat or their request have changed since.
pub fn Hall.start_again(edit self, id: SitterId, seen: Profile) {
  claim identical(@shelf, old @shelf) and identical(@held, old @held)
  claim every other, was in old @sitters {
    other == id or (@sitters.get(other) is some(now) and identical(now, was))
  }

  claim if (old @sitters).get(id) is some(was) and identical(seen, was.profile) { succeeds }

  sitter = @sitters.get(id) else fail Refusal.no_such_sitter
  now = sitter.profile
  is_all_seen = now.has_same_reports(seen) and now.kept == seen.kept and now.request == seen.request
  if not is_all_seen { fail Refusal.fitting_has_changed(sitter.name) }

  @sitters[id].profile.start_again()
}

// The seat, its supports, and a floor seat's mat if there's one for this sitter.
pub fn props_to_take(setup: Setup, shelf: Shelf) -> List<Prop> {
  if setup.has_mat(shelf) { setup.props() + [Prop.mat] } else { setup.props() }
}

// Exchanges whatever the sitter holds for the props of this setup.
pub fn Hall.take_props(edit self, id: SitterId, setup: Setup) {
  // No setup in the catalog has a mat among its own layers.
  claim succeeds
      == (@sitters.has(id)
        and every prop: Prop { setup.needs(prop) <= (old self).left_for(id, prop) })
    or setup.needs(:mat) > 0
  spec gets_mat = setup.posture != :chair and (old self).left_for(id, :mat) > 0
  claim if succeeds {
    every prop: Prop {
      @held_by(id).count(it => it == prop) == setup.needs(prop) + Int(prop == :mat and gets_mat)
    }
  }

  if not @sitters.has(id) { fail Refusal.no_such_sitter }
  left = @shelf_for(id)
  wanted = props_to_take(setup, left)
  if not @shelf.can_supply(wanted) { fail Refusal.props_are_gone }
  if not left.can_supply(wanted) {
    fail Refusal.props_are_in_use(@holders(left.lacks(wanted), besides: id))
  }

  @held[id] = wanted
}

pub fn Hall.put_back(edit self, id: SitterId) { _ = @held.swap_remove(id) }

pub fn Hall.put_everything_back(edit self) { @held = Map() }

// Whoever holds any of these kinds of prop.
pub fn Hall.holders(self, kinds: [Prop], besides: SitterId? = none) -> List<Holder> {
  var found = List<Holder>()
  for id, all in @held {
    props = all.filter(prop => kinds.has(prop))
    if id != besides and not props.is_empty() {
      found.push(Holder { name: @sitters[id].name, props })
    }
  }

  found
}

pub fn Hall.resize(edit self, prop: Prop, thickness: Thickness, sink: Sink) {
  @shelf.set(prop, Stock { ..@shelf.stock(prop), thickness, sink })
}

pub fn Hall.set_count(edit self, prop: Prop, wanted: Int) {
  claim succeeds == (@in_use(prop) <= wanted <= 99)
  claim if succeeds { @shelf.stock(prop).count == wanted }

  if wanted < 0 { fail Refusal.not_a_count }
  count = Count.of(wanted) else fail Refusal.count_is_too_high
  if count < @in_use(prop) { fail Refusal.count_is_below_use(@holders([prop])) }
  @shelf.set(prop, Stock { ..@shelf.stock(prop), count })
}

pub fn Hall.reset_shelf(edit self) {
  claim every prop: Prop {
    (now, stock) = (@shelf.stock(prop), Shelf().stock(prop))
    now.count == max(stock.count, @in_use(prop))
      and now.thickness == stock.thickness
      and now.sink == stock.sink
  }

  var usual = Shelf()
  for at, prop in Prop.all {
    invariant every kind: Prop {
      (now, fresh) = (usual.stock(kind), Shelf().stock(kind))
      now.count == (if Int(kind) < at { max(fresh.count, @in_use(kind)) } else { fresh.count })
        and now.thickness == fresh.thickness
        and now.sink == fresh.sink
    }

    stock = Shelf().stock(prop)
    if @in_use(prop) > stock.count { usual.set(prop, Stock { ..stock, count: @in_use(prop) }) }
  }

  @shelf = usual
}
