// What the sitter is told when there's nothing to suggest.
import ./advice
import ./commands
import ./postures { Posture }
import ./session

pub view Impasse() {
  live fitting = session.fitting

  <section class="plate advice impasse" id="advice" tabindex="-1">
    if Posture.all.all(posture => @fitting.profile.objection(posture) is not none) {
      <h2>"No seat here is safe to suggest"</h2>
      <p>
        "Every posture bends a hurt joint too far. Please talk to the teacher, and to a doctor or "
        "physical therapist. Lying down, standing and walking are all ways to meditate."
      </p>
    } else if session.options.is_empty() {
      <h2>"Nothing on the shelf will do"</h2>
      <p>
        "The props that are here make no seat that’s still open to you. Ask whether there are others, "
        "and " <a href="?step=shelf">"add them to the shelf"</a> "."
      </p>
    } else {
      <h2>"No single change is left to try"</h2>
      <p>"You can still start afresh, by choosing a posture from the table below."</p>
      if advice.closest_so_far(@fitting) is some(setup) {
        <button class="primary" on.click={commands.keep(setup)}>"Keep the closest so far"</button>
      }
    }
  </section>
}
