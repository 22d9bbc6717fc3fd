// The questions about one sitting. The answers stay a draft until they're sent.
import ./fitting { Fitting }
import ./postures { Joint }
import ./setups { Setup }
import ./trials { Answers, Pain, Symptom }
import ./wording

table pain_label(pain: Pain) -> Str {
  :painless => "No pain"
  :ache     => "An ache"
  :sharp    => "Sharp pain"
}

pub view Questions(setup: Setup, fitting: Fitting, draft: Answers, on.revise: Answers, on.send) {
  live parts = wording.lowest_parts(setup.posture.family)
  live ground = if setup.support is none { "the floor" } else { "their support" }

  // Someone in pain shouldn't have to go on sitting to answer the rest.
  live missing: Str? = match draft.pain {
    :painless if Symptom.all.any(it => draft.about(it) is none) =>
      "Answer the first three to go on."
    :sharp if draft.places.is_empty() and not draft.hurts_elsewhere => "Say where it hurt to go on."
    else => none
  }

  fn set_pain(pain: Pain) {
    var answers = draft
    answers.set_pain(pain)
    on.revise(answers)
  }

  fn set_place(joint: Joint, hurts: Bool) {
    var answers = draft
    answers.set_place(joint, hurts)
    on.revise(answers)
  }

  <form class="questions" on.submit={if @missing is none { on.send() }}>
    <Question
      name="gap"
      well="They rest"
      troubled="They hover"
      is_felt={draft.has_gap}
      on.answer={on.revise(Answers { ..draft, has_gap: value })}
    >
      "Do your {@parts} reach {@ground}?"
    </Question>
    <Question
      name="slump"
      well="Upright"
      troubled="It slumps"
      is_felt={draft.slumps}
      on.answer={on.revise(Answers { ..draft, slumps: value })}
    >
      "When you relax, how is your back?"
    </Question>
    <Question
      name="numb"
      well="Both awake"
      troubled="One is numb"
      is_felt={draft.is_numb}
      on.answer={on.revise(Answers { ..draft, is_numb: value })}
    >
      "How are your feet?"
    </Question>
    <fieldset>
      <legend>"Does anything hurt?"</legend>
      <div class="choices">
        for pain in Pain.all {
          <label class.troubled={pain != :painless}>
            <input
              type="radio"
              name="pain"
              checked={draft.pain == pain}
              on.change={set_pain(pain)}
            />
            {pain_label(pain)}
          </label>
        }
      </div>
    </fieldset>
    if draft.pain != :painless {
      <fieldset>
        <legend>"Where?"</legend>
        <div class="choices places">
          for joint in Joint.all {
            <label class="troubled">
              <input
                type="checkbox"
                checked={draft.places.has(joint)}
                on.change={set_place(joint, checked)}
              />
              {joint.label}
            </label>
          }
          <label class="troubled">
            <input
              type="checkbox"
              checked={draft.hurts_elsewhere}
              on.change={on.revise(Answers { ..draft, hurts_elsewhere: checked })}
            />
            "Elsewhere"
          </label>
        </div>
      </fieldset>
      <Consequence setup={setup} fitting={fitting} draft={draft}/>
    }
    <div class="row">
      <button class="primary" disabled={@missing is not none}>"That’s how it felt"</button>
      if @missing is some(hint) { <small class="muted">{hint}</small> }
    </div>
  </form>
}

view Question(
  name: Literal,
  well: Str,
  troubled: Str,
  is_felt: Bool?,
  children: view(),
  on.answer: Bool,
) {
  <fieldset>
    <legend>children()</legend>
    <div class="choices">
      <label>
        <input type="radio" name={name} checked={is_felt == false} on.change={on.answer(false)}/>
        {well}
      </label>
      <label class="troubled">
        <input type="radio" name={name} checked={is_felt == true} on.change={on.answer(true)}/>
        {troubled}
      </label>
    </div>
  </fieldset>
}

// A report of pain can't be taken back, so this says beforehand what it will do.
view Consequence(setup: Setup, fitting: Fitting, draft: Answers) {
  live lost = fitting.postures_lost_by(setup, draft).map(posture => posture.label)

  if draft.pain == :sharp {
    <p class="consequence sharp" role="alert">
      <b>"Ease out of the posture now. "</b>
      "Sending this rules out for good: {@lost.join(", ")}."
    </p>
  } else {
    <p class="consequence" role="status">
      "Once you send this, you won’t be offered this setup again."
    </p>
  }
}
