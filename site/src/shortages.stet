// Works out when a sitter goes without only because others hold the props.
import ./fitting { Fitting }
import ./hall { Hall, Holder, SitterId }
import ./props { Prop }
import ./ranking { ranked }
import ./setups { Setup }

pub data Shortage { of_kept_seat: Bool, of_every_setup: Bool, holders: List<Holder> }

pub fn shortage(hall: Hall, id: SitterId) -> Shortage? {
  // The sitter is told just when their kept seat would be safe with the whole shelf, and isn't now.
  claim if hall.fitting_of(id) returns some(own) {
    (result?.of_kept_seat == true)
      == (own.profile.kept is some(kept)
        and not own.is_safe(kept)
        and own.profile.is_safe(kept, hall.shelf))
  }

  own = try hall.fitting_of(id)
  if own.shelf == hall.shelf { return none }
  alone = Fitting { ..own, shelf: hall.shelf }

  kept = if own.kept_seat() is none { alone.kept_seat() } else { none }
  var missed: List<Setup> = if ranked(own).is_empty() {
    ranked(alone).map(it => it.setup)
  } else {
    []
  }

  of_every_setup = not missed.is_empty()
  if kept is some(setup) { missed.push(setup) }
  if missed.is_empty() { return none }

  short: List<Prop> = missed.flat_map(setup => own.shelf.lacks(setup.props()))
  Shortage {
    of_kept_seat: kept is not none,
    of_every_setup,
    holders: hall.holders(short, besides: id),
  }
}
