// Says whose fitting this is, on every step and on paper, and leads to the other sitters.
import icons { Icon }
import page
import ./commands
import ./renaming
import ./session
import ./steps

pub view SitterBar() {
  <div class="row sitter-bar">
    if session.sitter is some(sitter) {
      <p class="sitter"><bdi>{sitter.name}</bdi></p>
      <button
        class="icon small ghost screen-only"
        aria-label="Rename this sitter"
        on.click={renaming.ask(session.sitter_id, sitter.name)}
      >
        <Icon name={icons.pencil}/>
      </button>
    } else {
      <p class="muted" role="status">"This tab’s sitter has been forgotten."</p>
    }
    <span class="row end screen-only">
      <a class="button small" href="?step=hall" aria-current={if steps.current == :hall { "page" }}>
        <Icon name={icons.users}/>{steps.Step.hall.label}
      </a>
      <button class="small" on.click={commands.admit(page.uuid())}>
        <Icon name={icons.user_plus}/>"New sitter"
      </button>
    </span>
  </div>
}
