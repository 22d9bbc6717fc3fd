// The third step shows one setup at a time, and asks how it felt.
import ./advice { Suggestion }
import ./drawing { Drawing }
import ./recipe { Recipe }
import ./scene { scene }
import ./session
import ./wording

pub view SitStep() {
  if session.suggestion is some(next) { <Sitting next={next}/> }
}

view Sitting(next: Suggestion) {
  live fitting = session.current

  <div class="spread">
    <section class="plate">
      <Drawing scene={scene(next.setup, @fitting.shelf, session.fitted)}/>
      <Recipe setup={next.setup} shelf={@fitting.shelf}/>
    </section>
    <section class="stack">
      <div class="advice" aria-live="polite">
        <p class="eyebrow">{next.setup.posture.label}</p>
        <h2>{wording.headline(next, @fitting)}</h2>
        <p class="why">{wording.explanation(next, @fitting)}</p>
        <p class="muted">{wording.directions(next.setup.posture)}</p>
      </div>
    </section>
  </div>
}
