// Every posture, how far it bends each joint, and why any is ruled out.
import fields
import extra/data_table
import ./commands
import ./postures { Joint, Posture, bend }
import ./profile { Profile }
import ./safety { Objection }
import ./session
import ./trying

data Row { posture: Posture, ankle: Int, knee: Int, hip: Int, back: Int }
Row is fields.Fields

const rows: List<Row> = Posture.all.map(posture => Row {
  posture,
  ankle: bend(posture, :ankle),
  knee: bend(posture, :knee),
  hip: bend(posture, :hip),
  back: bend(posture, :back),
})

fn columns() -> List<data_table.Column> {
  [data_table.column("posture", "Posture", sortable: false)]
    + Joint.all.map(joint => data_table.column(joint.name, joint.label, sortable: false))
    + [data_table.column("standing", "For you", sortable: false, has_data: false)]
}

pub view PostureTable() {
  live table = data_table.table(rows, row => row.posture.name, columns())

  <section class="stack postures">
    <hgroup>
      <h2>"How far each posture bends you"</h2>
      <p>"An injury or a sharp pain rules out every posture that bends that joint as far."</p>
    </hgroup>
    <data_table.Table table={@table} label="Postures">
      view cell(row, field) {
        if Joint.from_name(field) is some(joint) {
          <Bend posture={row.posture} joint={joint} profile={session.fitting.profile}/>
        } else if field == "posture" {
          <b>{row.posture.label}</b>
        } else {
          <Standing posture={row.posture}/>
        }
      }
    </data_table.Table>
  </section>
}

view Bend(posture: Posture, joint: Joint, profile: Profile) {
  live deepest = Posture.all.map(it => bend(it, joint)).max() else 1

  <span class="bend" class.too-far={profile.bends_too_far(joint, posture)}>
    <span class="degrees">"{bend(posture, joint)}°"</span>
    <span class="track"><span style.width="{bend(posture, joint) * 100 / @deepest}%"></span></span>
  </span>
}

view Standing(posture: Posture) {
  fn ask() {
    commands.change_profile(:request(:posture(posture)))
    Window.focus("advice")
  }

  live is_above = trying.prompt?.draft.setup.posture == posture
  live is_displaced = trying.prompt?.is_displaced() == true

  <span class="standing">
    if session.fitting.profile.objection(posture) is some(objection) {
      <span class="status danger">"Ruled out by {cause(objection)}"</span>
    } else if @is_above and not @is_displaced {
      <span class="status primary">"Shown above"</span>
    } else if trying.prompt?.kind == :ticked_pain {
      <span class="status">"Finish your answer first"</span>
    } else if not session.options.any(option => option.setup.posture == posture) {
      <span class="status">"Nothing suitable on the shelf"</span>
    } else if @is_displaced and session.fitting.profile.request == :posture(posture) {
      <span class="status">"Answer above first"</span>
    } else {
      <button class="small" aria-label="Try {posture.label}" on.click={ask()}>"Try this"</button>
    }
  </span>
}

fn cause(objection: Objection) -> Text {
  match objection {
    :injured(joint) => "your {joint.noun} injury"
    :sharp_pain(joint) => "sharp {joint.noun} pain"
    :sharp_pain_elsewhere => "sharp pain"
  }
}
