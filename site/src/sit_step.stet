// The third step shows one setup at a time, and asks how it felt.
import ./advice { Suggestion }
import ./diary { Diary }
import ./drawing { Drawing }
import ./impasse { Impasse }
import ./posture_table { PostureTable }
import ./questions { Questions }
import ./recipe { Recipe }
import ./scene { scene }
import ./session
import ./setups { Setup }
import ./steps { Onward }
import ./trials { Answers }
import ./wording

pub view SitStep() {
  if session.suggestion is some(next) { <Sitting next={next}/> } else { <Impasse/> }
  <Diary fitting={session.current}/>
  <PostureTable/>
}

view Sitting(next: Suggestion) {
  var draft = Answers {}

  live fitting = session.current
  live try_number = @fitting.trials.size + Int(next.reason != :comfortable)
  live occasion = (next.setup, @fitting.trials.size)

  // The figure takes on each answer as soon as it's given.
  live shown = scene(next.setup, @fitting.shelf, @fitting.figure_after(next.setup, @draft))

  // Answers about one setup must never be sent about the next.
  task clear_draft {
    restart on @occasion

    @draft = Answers {}
  }

  fn send() {
    session.report(next.setup, @draft)
    @draft = Answers {}
    Window.focus("advice")
  }

  <div class="spread sitting">
    <div class="advice" id="advice" tabindex="-1">
      <p class="eyebrow">"Try {@try_number} · {next.setup.posture.label}"</p>
      <h2>{wording.headline(next, @fitting)}</h2>
      <p class="why">{wording.explanation(next, @fitting)}</p>
    </div>
    <section class="plate">
      <Drawing scene={@shown} sore={@draft.places}/>
      <p class="caption">{wording.directions(next.setup.posture)}</p>
      <Recipe setup={next.setup} shelf={@fitting.shelf}/>
    </section>
    if next.reason == :comfortable {
      <Settled setup={next.setup}/>
    } else {
      <Questions
        key={@occasion}
        setup={next.setup}
        fitting={@fitting}
        draft={edit @draft}
        on.send={send()}
      />
    }
  </div>
}

view Settled(setup: Setup) {
  <div class="row">
    if session.current.seat() is not none { <Onward to={:seat}>"See your seat"</Onward> }
    if session.current.seat() != setup {
      <button on.click={session.keep(setup)}>"Make this my everyday seat"</button>
    }
    <button on.click={session.sit_on(setup)}>"It feels different now"</button>
  </div>
}
