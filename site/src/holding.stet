// Taking a seat's props, what this sitter holds, and what they're waiting for from others.
import icons { Icon }
import ./commands
import ./hall { props_to_take }
import ./hall_store
import ./hall_wording { props_in_words, who_has_what }
import ./session
import ./setups { Setup }

pub view TakeProps(setup: Setup, title: Str) {
  <button
    class="small"
    aria-label="Take these props {title.lower_ascii()}"
    disabled={session.held == props_to_take(setup, session.fitting.shelf)}
    on.click={
      commands.save(:take_props(session.sitter_id, setup))
      if not session.held.is_empty() { Window.focus("held") }
    }
  >
    <Icon name={icons.hand}/>"Take these props"
  </button>
}

pub view HeldProps() {
  if not session.held.is_empty() {
    <div class="alert success row held screen-only" id="held" tabindex="-1">
      <p>"You have {props_in_words(session.held, hall_store.hall.shelf)}."</p>
      <button class="small end" on.click={commands.save(:put_back(session.sitter_id))}>
        "Put them back"
      </button>
    </div>
  }
}

pub view ShortageNote() {
  if session.shortage is some(shortage) {
    <p class="alert warning shortage screen-only" role="status">
      <span>
        if shortage.of_kept_seat { "Your kept seat needs props that are in use. " }
        if shortage.of_every_setup {
          "Every setup that would suit you needs props that are in use. "
        }
        <b>{who_has_what(shortage.holders, hall_store.hall.shelf)}</b>
      </span>
    </p>
  }
}
