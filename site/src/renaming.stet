// Asks for a sitter's new name.
import widgets/dialog
import ./commands
import ./hall { Refusal, SitterId }
import ./hall_store
import ./hall_wording

var asked: (SitterId, Text)? = none

pub fn ask(id: SitterId, name: Str) { @asked = (id, name) }

pub view RenameDialog() {
  if @asked is some((id, name)) { <NameForm id={id} name={name}/> }
}

view NameForm(id: SitterId, name: Text) {
  var typed = name
  var refusal: Refusal? = none

  fn send() {
    commands.try_to_save(:rename(id, @typed)) catch reason {
      @refusal = reason
      return
    }

    @asked = none
  }

  <dialog.Dialog aria-label="Rename {name}" on.close={@asked = none}>
    <form on.submit={send()}>
      <h2>"Rename {name}"</h2>
      <label>
        "Name"
        <input
          autofocus
          autocomplete="off"
          aria-invalid={@refusal is not none}
          value={edit @typed}
        />
      </label>
      if @refusal is some(reason) {
        <p class="danger" role="alert">{hall_wording.why_refused(reason, hall_store.hall.shelf)}</p>
      }
      <footer>
        <button type="button" on.click={@asked = none}>"Cancel"</button>
        <button class="primary">"Save the name"</button>
      </footer>
    </form>
  </dialog.Dialog>
}
