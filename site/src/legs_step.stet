// The first step asks for three measurements, and for any injuries.
import ./commands
import ./measuring { MeasuringGuide }
import ./postures { Joint, Onset, Posture }
import ./safety
import ./session
import ./slider { LengthSlider }
import ./steps { Onward }

pub view LegsStep() {
  live body = session.fitting.profile.body

  <div class="spread">
    <section class="plate">
      <MeasuringGuide body={@body}/>
      <p class="caption">
        "No tape? The figure starts at average sizes, and your answers will correct it."
      </p>
    </section>
    <section class="stack">
      <LengthSlider
        label="Thigh"
        hint="On a chair, from the bony point of the hip to the middle of the knee."
        millimeters={@body.thigh}
        low={300}
        high={580}
        on.slide={commands.change_profile(:set_thigh(value))}
      />
      <LengthSlider
        label="Shin"
        hint="Barefoot, from the floor to the middle of the knee."
        millimeters={@body.shin}
        low={360}
        high={640}
        on.slide={commands.change_profile(:set_shin(value))}
      />
      <LengthSlider
        label="Knee lift"
        hint="Cross-legged on the floor, the space under the higher knee. If you’re injured or that hurts, just guess."
        millimeters={@body.knee_lift}
        low={0}
        high={340}
        on.slide={commands.change_profile(:set_knee_lift(value))}
      />
      <fieldset class="injuries">
        <legend>"Any injuries? Say when you feel them."</legend>
        for joint in Joint.all { <InjuryField joint={joint}/> }
      </fieldset>
      <InjuryNote/>
      <Onward to={:shelf}>"Next: the shelf"</Onward>
    </section>
  </div>
}

view InjuryNote() {
  live ruled_out = Posture.all
    .filter(posture => safety.objection(posture, session.fitting.profile.injuries, []) is not none)
    .map(posture => posture.label)

  if not @ruled_out.is_empty() {
    <p class="ruled-out muted" role="status">"That rules out: {@ruled_out.join(", ")}."</p>
  }
}

view InjuryField(joint: Joint) {
  <label>
    {joint.label}
    <select
      aria-label="{joint.label} injury"
      class.is-stated={session.fitting.profile.onset(joint) is not none}
      value={session.fitting.profile.onset(joint)}
      on.change={commands.change_profile(:set_injury(joint, value))}
    >
      <option value="">"No injury"</option>
      for onset in Onset.all.reversed() {
        <option value={onset.name}>{felt_when(joint, onset)}</option>
      }
    </select>
  </label>
}

// Each is an everyday movement that bends the joint about as far as that onset's limit.
table felt_when(joint: Joint, onset: Onset) -> Str {
  :ankle | :deep     => "Hurts fully pointed"
  :ankle | :moderate => "Hurts turned a little"
  :ankle | :slight   => "Hurts even when flat"
  :knee  | :deep     => "Hurts fully folded"
  :knee  | :moderate => "Hurts past a right angle"
  :knee  | :slight   => "Hurts even on a chair"
  :hip   | :deep     => "Hurts bent or turned far"
  :hip   | :moderate => "Hurts at a right angle"
  :hip   | :slight   => "Hurts even half bent"
  :back  | :deep     => "Hurts when rounded"
  :back  | :moderate => "Hurts even on a chair"
  :back  | :slight   => "Hurts however I sit"
}
