// Works out when a sitter goes without only because others hold the props.
import ./hall { Hall, Holder, SitterId }
import ./props { Prop }
import ./ranking { ranked }
import ./setups { Setup }

pub data Shortage { of_kept_seat: Bool, of_every_setup: Bool, holders: List<Holder> }

pub fn shortage(hall: Hall, id: SitterId) -> Shortage? {
  own = try hall.fitting_of(id)
  if own.shelf == hall.shelf { return none }
  var alone = copy own
  alone.shelf = hall.shelf

  kept = if own.kept_seat() is none { alone.kept_seat() } else { none }
  var missed: List<Setup> = if ranked(own).is_empty() { ranked(alone).map(it => it.setup) } else { [] }
  of_every_setup = not missed.is_empty()
  if kept is some(setup) { missed.push(setup) }
  if missed.is_empty() { return none }

  short: List<Prop> = missed.flat_map(setup => own.shelf.lacks(setup.props()))
  Shortage { of_kept_seat: kept is not none, of_every_setup, holders: hall.holders(short, besides: id) }
}
