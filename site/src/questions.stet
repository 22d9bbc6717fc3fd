// The questions about one sitting. The answers stay a draft until they're sent.
import ./fitting { Fitting }
import ./postures { Joint }
import ./setups { Setup }
import ./trials { Answers, Pain, Symptom }
import ./wording

table pain_label(pain: Pain) -> Str {
  :painless => "No pain"
  :ache     => "An ache"
  :sharp    => "Sharp pain"
}

pub view Questions(setup: Setup, fitting: Fitting, edit draft: Answers, on.send) {
  var hurts_elsewhere = false

  live parts = wording.lowest_parts(setup.posture.family)
  live ground = if setup.support is none { "the floor" } else { "their support" }

  // Someone in pain shouldn't have to go on sitting to answer the rest.
  live missing: Str? = match @draft.pain {
    :painless if Symptom.all.any(it => @draft.about(it) is none) =>
      "Answer the first three to go on."
    :sharp if @draft.places.is_empty() and not @hurts_elsewhere => "Say where it hurt to go on."
    else => none
  }

  fn set_pain(pain: Pain) {
    @draft.set_pain(pain)
    if pain == :painless { @hurts_elsewhere = false }
  }

  <form class="questions" on.submit={if @missing is none { on.send() }}>
    <Question name="gap" well="They rest" troubled="They hover" is_felt={edit @draft.has_gap}>
      "Do your {@parts} reach {@ground}?"
    </Question>
    <Question name="slump" well="Upright" troubled="It slumps" is_felt={edit @draft.slumps}>
      "When you relax, how is your back?"
    </Question>
    <Question name="numb" well="Both awake" troubled="One is numb" is_felt={edit @draft.is_numb}>
      "How are your feet?"
    </Question>
    <fieldset>
      <legend>"Does anything hurt?"</legend>
      <div class="choices">
        for pain in Pain.all {
          <label class.troubled={pain != :painless}>
            <input
              type="radio"
              name="pain"
              checked={@draft.pain == pain}
              on.change={set_pain(pain)}
            />
            {pain_label(pain)}
          </label>
        }
      </div>
    </fieldset>
    if @draft.pain != :painless {
      <fieldset>
        <legend>"Where?"</legend>
        <div class="choices places">
          for joint in Joint.all {
            <label class="troubled">
              <input
                type="checkbox"
                checked={@draft.places.has(joint)}
                on.change={@draft.set_place(joint, checked)}
              />
              {joint.label}
            </label>
          }
          <label class="troubled">
            <input type="checkbox" checked={edit @hurts_elsewhere}/>"Elsewhere"
          </label>
        </div>
      </fieldset>
      <Consequence setup={setup} fitting={fitting} draft={@draft}/>
    }
    <div class="row">
      <button class="primary" disabled={@missing is not none}>"That’s how it felt"</button>
      if @missing is some(hint) { <small class="muted">{hint}</small> }
    </div>
  </form>
}

view Question(name: Literal, well: Str, troubled: Str, edit is_felt: Bool?, children: view()) {
  <fieldset>
    <legend>children()</legend>
    <div class="choices">
      <label>
        <input type="radio" name={name} checked={@is_felt == false} on.change={@is_felt = false}/>
        {well}
      </label>
      <label class="troubled">
        <input type="radio" name={name} checked={@is_felt == true} on.change={@is_felt = true}/>
        {troubled}
      </label>
    </div>
  </fieldset>
}

// A report of pain can't be taken back, so this says beforehand what it will do.
view Consequence(setup: Setup, fitting: Fitting, draft: Answers) {
  live lost = fitting.postures_lost_by(setup, draft).map(posture => posture.label)

  if draft.pain == :sharp {
    <p class="consequence sharp" role="alert">
      <b>"Ease out of the posture now. "</b>
      "Sending this rules out for good: {@lost.join(", ")}."
    </p>
  } else {
    <p class="consequence" role="status">
      "Once you send this, you won’t be offered this setup again."
    </p>
  }
}
