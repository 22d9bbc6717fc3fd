// The third step shows one setup at a time, and asks how it felt.
import ./advice { Suggestion }
import ./diary { Diary }
import ./drawing { Drawing }
import ./holding { ShortageNote }
import ./impasse { Impasse }
import ./lengths { centimeters }
import ./posture_table { PostureTable }
import ./questions { Questions }
import ./recipe { Recipe }
import ./scene { scene }
import ./session
import ./setups { Setup }
import ./shown { Stage }
import ./steps { Onward }
import ./trials { Answers, Draft, heights }
import ./wording

pub view SitStep() {
  <ShortageNote/>
  if session.asked is some(draft) {
    <Sitting asked={draft} next={session.suggestion} stage={session.displaced?.stage}/>
  } else {
    <Impasse/>
  }
  <Diary fitting={session.current}/>
  <PostureTable/>
}

// Nothing is suggested while pain is ticked, and `asked` is then the draft that has it. Nor is
// anything while `asked` is a displaced setup, which has a `stage`.
view Sitting(asked: Draft, next: Suggestion?, stage: Stage?) {
  // Answers are only saved once they say that something hurts.
  var unsaved = Answers {}

  live fitting = session.current
  live draft = if asked.answers.pain != :painless {
    asked
  } else {
    Draft { ..asked, answers: @unsaved }
  }

  live is_settled = next?.reason == :comfortable
  live try_number = @fitting.listed().size + Int(not @is_settled)
  live built = heights(asked.setup, asked.shelf)
  live occasion = (asked.setup, @built, @fitting.listed().size)

  // The figure takes on each answer as soon as it's given.
  live shown = scene(asked.setup, asked.shelf, @fitting.figure_after(@draft))

  // Answers about one setup must never be sent about the next.
  task clear_draft {
    restart on @occasion

    @unsaved = Answers {}
  }

  fn revise(answers: Answers) {
    hurts = answers.pain != :painless
    if hurts or @draft.answers.pain != :painless { session.revise(@draft, answers) }
    @unsaved = if hurts { Answers {} } else { answers }
  }

  fn send() {
    session.report(@draft)
    @unsaved = Answers {}
    Window.focus("advice")
  }

  fn say_whether_sat(has_sat: Bool) {
    session.say_whether_sat(has_sat)
    if not has_sat { @unsaved = Answers {} }
    Window.focus("advice")
  }

  <div class="spread sitting">
    <div class="advice" id="advice" tabindex="-1">
      <p class="eyebrow">"Try {@try_number} · {asked.setup.posture.label}"</p>
      if next is some(suggestion) {
        <h2>{wording.headline(suggestion, @fitting)}</h2>
        <p class="why">{wording.explanation(suggestion, @fitting)}</p>
      } else if stage == :in_question {
        <h2>"Did you sit on this one?"</h2>
        <p class="why" role="status">
          <b>"{wording.summary(asked.setup)}, at {centimeters(@built.seat)}. "</b>
          "The props on the shelf have changed since you were shown it."
        </p>
      } else if stage == :sat_on {
        <h2>"Say how it felt"</h2>
        <p class="why">
          "This is the setup as you were shown it. There’s no need to sit on it again."
        </p>
        <p>
          <button class="link" on.click={say_whether_sat(false)}>
            "I didn’t sit on it after all"
          </button>
        </p>
      } else {
        <h2>"Finish your answer first"</h2>
        <p class="why">"Send it, or set it back to “No pain”."</p>
      }
    </div>
    <section class="plate">
      <Drawing scene={@shown} sore={@draft.answers.places}/>
      if stage is none and @fitting.may_offer(asked.setup) {
        <p class="caption">{wording.directions(asked.setup.posture)}</p>
      }
      <Recipe setup={asked.setup} shelf={asked.shelf}/>
    </section>
    if @is_settled {
      <Settled setup={asked.setup}/>
    } else if stage == :in_question {
      <div class="row">
        <button class="primary" on.click={say_whether_sat(true)}>"Yes, I sat on it"</button>
        <button on.click={say_whether_sat(false)}>"No, I didn’t"</button>
      </div>
    } else {
      <Questions
        setup={asked.setup}
        fitting={@fitting}
        draft={@draft.answers}
        on.revise={revise(value)}
        on.send={send()}
      />
    }
  </div>
}

view Settled(setup: Setup) {
  <div class="row">
    if session.current.seat() is not none { <Onward to={:seat}>"See your seat"</Onward> }
    if session.current.kept_seat() != setup {
      <button on.click={session.keep(setup)}>"Make this my everyday seat"</button>
    }
    <button on.click={session.sit_on(setup)}>"It feels different now"</button>
  </div>
}
