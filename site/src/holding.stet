// The props that this sitter holds, and the button that takes a seat's.
import icons { Icon }
import ./hall { props_to_take }
import ./hall_wording { props_listed }
import ./session
import ./setups { Setup }

pub view TakeProps(setup: Setup, title: Str) {
  <button
    class="small"
    aria-label="Take these props {title.lower_ascii()}"
    disabled={session.held == props_to_take(setup, session.current.shelf)}
    on.click={
      session.take_props(setup)
      if not session.held.is_empty() { Window.focus("held") }
    }
  >
    <Icon name={icons.hand}/>"Take these props"
  </button>
}

pub view HeldProps() {
  if not session.held.is_empty() {
    <div class="alert success row held screen-only" id="held" tabindex="-1">
      <p>"You have {props_listed(session.held, session.room.shelf)}."</p>
      <button class="small end" on.click={session.put_back(session.sitter_id)}>
        "Put them back"
      </button>
    </div>
  }
}
