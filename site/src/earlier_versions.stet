// What the page saved before there were halls, which is one fitting. The hall has its own key, so
// that a tab that's still running one of those versions can't write over it.
import storage
import ./fitting { Fitting }

pub const key = "fitting"

// The first version saved in `:local`, and later ones in `:unsent`.
live earlier = storage.slot(key, Fitting(), area: :unsent)
live earliest = storage.slot(key, Fitting(), area: :local)

// This is blank if there's none that can be read.
pub live fitting = @earlier.found else @earliest.value

pub live is_unreadable =
  @earlier.is_unreadable or (@earlier.found is none and @earliest.is_unreadable)

pub fn read_again() { @earlier.read_again() }
