// The list of sitters. Anyone in the room may see it, so its rows have nothing from a fitting.
import fields
import page
import extra/data_table { Query }
import extra/text_order
import widgets/dialog
import ./commands
import ./hall { Hall, SitterId, most_sitters }
import ./hall_store
import ./hall_wording { props_in_words }
import ./renaming
import ./session
import ./wording

data Row { id: SitterId, name: Text, props: Text }
Row is fields.Fields

fn rows_of(hall: Hall) -> List<Row> {
  var rows = hall.sitters.map((id, sitter) => Row {
    id,
    name: sitter.name,
    props: wording.capitalized(props_in_words(hall.held_by(id), hall.shelf)),
  })

  text_order.sort_by(edit rows, row => row.name)
  rows
}

fn columns() -> List<data_table.Column> {
  [
    data_table.column("name", "Sitter", sortable: false),
    data_table.column("props", "Holds", sortable: false),
    data_table.actions_column("What you can do", width: 320),
  ]
}

pub view HallStep() {
  live rows = rows_of(hall_store.hall)
  live table = data_table.table(@rows, row => row.id, columns(), Query { page_size: most_sitters })

  <section class="stack sitters" tabindex="-1">
    <data_table.Table table={@table} label="Sitters">
      view cell(row, field) {
        match field {
          "name" => <Name row={row}/>
          "props" => <span class="props" class.muted={row.props.is_empty()}>
            if row.props.is_empty() { "Nothing" } else { {row.props} }
          </span>
          else => <Actions row={row}/>
        }
      }
    </data_table.Table>
    <div class="row">
      <span class="muted">"{@rows.size} of {most_sitters} sitters"</span>
      <button
        class="end"
        disabled={hall_store.hall.held.is_empty()}
        on.click={ask_to_put_everything_back()}
      >
        "Put everything back"
      </button>
    </div>
  </section>
}

view Name(row: Row) {
  <button
    class="link name"
    aria-label="Open {row.name}"
    aria-current={if row.id == session.sitter_id { "true" }}
    on.click={commands.open(row.id)}
  >
    {row.name}
  </button>
}

view Actions(row: Row) {
  <span class="actions">
    if not row.props.is_empty() {
      <button
        class="small"
        aria-label="Put them back for {row.name}"
        on.click={commands.save(:put_back(row.id))}
      >
        "Put them back"
      </button>
    }
    <button
      class="small ghost"
      aria-label="Rename {row.name}"
      on.click={renaming.ask(row.id, row.name)}
    >
      "Rename"
    </button>
    <button
      class="small ghost"
      aria-label="Forget {row.name}"
      on.click={ask_to_forget(row.id, row.name)}
    >
      "Forget"
    </button>
  </span>
}

action ask_to_put_everything_back() {
  skip if running

  detail = "Nobody will hold any props. Everyone keeps their answers and their card."
  if await dialog.confirm(
    "Put everything back on the shelf?",
    detail: detail,
    accept: "Put it all back",
  ) {
    commands.save(:put_everything_back)
  }
}

action ask_to_forget(id: SitterId, name: Text) {
  skip if running

  detail = "This erases their measurements, their injuries and every report of pain, and frees their props."
  if await dialog.confirm(
    "Forget {name}?",
    detail: detail,
    accept: "Forget them",
    is_destructive: true,
  ) {
    seen = hall_store.latest_profile(id) else return
    successor = page.uuid()
    commands.save(:forget(id, seen, successor))

    // Admitting them keeps the fresh sitter even if the forgetting has to wait, and is then
    // refused.
    if hall_store.hall.sitters.has(successor) { commands.admit(successor) }
  }
}
