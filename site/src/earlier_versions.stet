// What the page saved before there were halls, which is one fitting. The hall has its own key, so
// that a tab that's still running one of those versions can't write over it.
import storage
import ./profile { Profile }

pub const key = "fitting"

// The first version saved in `:local`, and later ones in `:unsent`.
live earlier = storage.slot(key, Profile(), area: :unsent)
live earliest = storage.slot(key, Profile(), area: :local)

// This is blank if there's none that can be read.
pub live fitting = (@earlier.found else @earliest.value).carried_on()

pub live is_unreadable =
  @earlier.is_unreadable or (@earlier.found is none and @earliest.is_unreadable)

pub fn read_again() { @earlier.read_again() }
