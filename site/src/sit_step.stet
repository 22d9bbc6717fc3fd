// The third step shows one setup at a time, and asks how it felt.
import ./commands
import ./diary { Diary }
import ./drawing { Drawing }
import ./holding { ShortageNote }
import ./impasse { Impasse }
import ./lengths { centimeters }
import ./posture_table { PostureTable }
import ./prompts { Prompt }
import ./questions { Questions }
import ./recipe { Recipe }
import ./scene { scene }
import ./session
import ./setups { Setup }
import ./steps { Onward }
import ./trials { Answers, Draft, heights }
import ./trying
import ./wording

pub view SitStep() {
  <ShortageNote/>
  if trying.prompt is some(prompt) {
    <Sitting prompt={prompt}/>
  } else {
    <Impasse/>
  }
  <Diary fitting={session.fitting}/>
  <PostureTable/>
}

// One view draws every kind of prompt, so that the answers and the focus stay as the kind changes.
view Sitting(prompt: Prompt) {
  // Answers are only saved once they say that something hurts.
  var unsaved = Answers {}

  live fitting = session.fitting
  live setup = prompt.draft.setup
  live draft = if prompt.kind == :ticked_pain {
    prompt.draft
  } else {
    Draft { ..prompt.draft, answers: @unsaved }
  }

  live is_settled = prompt.kind is :suggestion(next) and next.reason == :comfortable
  live try_number = @fitting.tries().size + Int(not @is_settled)
  live built = heights(@setup, prompt.draft.shelf)
  live occasion = (@setup, @built, @fitting.tries().size)

  // The figure takes on each answer as soon as it's given.
  live drawn = scene(@setup, prompt.draft.shelf, @fitting.profile.figure_after(@draft))

  // Answers about one setup must never be sent about the next.
  task clear_draft {
    restart on @occasion

    @unsaved = Answers {}
  }

  fn revise(answers: Answers) {
    hurts = answers.pain != :painless
    if hurts or @draft.answers.pain != :painless {
      commands.change_profile(:revise(@draft, answers))
    }

    @unsaved = if hurts { Answers {} } else { answers }
  }

  fn send() {
    commands.change_profile(:report(@draft))
    @unsaved = Answers {}
    Window.focus("advice")
  }

  fn say_whether_sat(has_sat: Bool) {
    trying.say_whether_sat(has_sat)
    if not has_sat { @unsaved = Answers {} }
    Window.focus("advice")
  }

  <div class="spread sitting">
    <div class="advice" id="advice" tabindex="-1">
      <p class="eyebrow">"Try {@try_number} · {@setup.posture.label}"</p>
      match prompt.kind {
        :ticked_pain => {
          <h2>"Finish your answer first"</h2>
          <p class="why">"Send it, or set it back to “No pain”."</p>
        }
        :question => {
          <h2>"Did you sit on this one?"</h2>
          <p class="why" role="status">
            <b>"{wording.summary(@setup)}, at {centimeters(@built.seat)}. "</b>
            "The props on the shelf have changed since you were shown it."
          </p>
        }
        :sat_on => {
          <h2>"Say how it felt"</h2>
          <p class="why">
            "This is the setup as you were shown it. There’s no need to sit on it again."
          </p>
          <p>
            <button class="link" on.click={say_whether_sat(false)}>
              "I didn’t sit on it after all"
            </button>
          </p>
        }
        :suggestion(next) => {
          <h2>{wording.headline(next, @fitting)}</h2>
          <p class="why">{wording.explanation(next, @fitting)}</p>
        }
      }
    </div>
    <section class="plate">
      <Drawing scene={@drawn} sore={@draft.answers.places}/>
      if not prompt.is_displaced() and @fitting.may_offer(@setup) {
        <p class="caption">{wording.directions(@setup.posture)}</p>
      }
      <Recipe setup={@setup} shelf={prompt.draft.shelf}/>
    </section>
    if @is_settled {
      <Settled setup={@setup}/>
    } else if prompt.kind == :question {
      <div class="row">
        <button class="primary" on.click={say_whether_sat(true)}>"Yes, I sat on it"</button>
        <button on.click={say_whether_sat(false)}>"No, I didn’t"</button>
      </div>
    } else {
      <Questions
        setup={@setup}
        fitting={@fitting}
        draft={@draft.answers}
        on.revise={revise(value)}
        on.send={send()}
      />
    }
  </div>
}

view Settled(setup: Setup) {
  <div class="row">
    if session.fitting.seat() is not none { <Onward to={:seat}>"See your seat"</Onward> }
    if session.fitting.kept_seat() != setup {
      <button on.click={commands.keep(setup)}>"Make this my everyday seat"</button>
    }
    <button on.click={commands.sit_on(setup)}>"It feels different now"</button>
  </div>
}
