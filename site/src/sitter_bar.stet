// Says whose fitting this is, on every step and on paper, and leads to the other sitters.
import icons { Icon }
import ./session
import ./steps

pub view SitterBar() {
  <div class="row sitter-bar">
    if session.sitter is some(sitter) {
      <p class="sitter"><bdi>{sitter.name}</bdi></p>
    } else {
      <p class="muted" role="status">"This tab’s sitter has been forgotten."</p>
    }
    <span class="row end screen-only">
      <a class="button small" href="?step=hall" aria-current={if steps.current == :hall { "page" }}>
        <Icon name={icons.users}/>{steps.Step.hall.label}
      </a>
      <button class="small" on.click={session.add_sitter()}>
        <Icon name={icons.user_plus}/>"New sitter"
      </button>
    </span>
  </div>
}
