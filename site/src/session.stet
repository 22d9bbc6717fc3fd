// The sitter who is open in this tab, as the views read them.
import ./fitting { Fitting }
import ./hall_store
import ./ranking
import ./shortages
import ./tab_store

pub live sitter_id = tab_store.tab.sitter
pub live sitter = hall_store.hall.sitters.get(@sitter_id)
pub live held = hall_store.hall.held_by(@sitter_id)

// No step is drawn once the sitter has been forgotten, so the blank fitting is never shown.
pub live fitting = hall_store.hall.fitting_of(@sitter_id) else Fitting()
pub live options = ranking.ranked(@fitting)

pub live shortage = if @fitting.profile.unfinished() is none {
  shortages.shortage(hall_store.hall, @sitter_id)
} else {
  none
}
