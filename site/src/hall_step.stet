// The list of sitters. Anyone in the room may see it, so its rows have nothing from a fitting.
import fields
import extra/data_table { Query }
import extra/text_order
import ./hall { Hall, SitterId, most_sitters }
import ./renaming
import ./session

data Row { id: SitterId, name: Text }
Row is fields.Fields

fn rows_of(room: Hall) -> List<Row> {
  var rows = room.sitters.map((id, sitter) => Row { id, name: sitter.name })
  text_order.sort_by(edit rows, row => row.name)
  rows
}

fn columns() -> List<data_table.Column> {
  [
    data_table.column("name", "Sitter", sortable: false),
    data_table.actions_column("What you can do", width: 320),
  ]
}

pub view HallStep() {
  live rows = rows_of(session.room)
  live table = data_table.table(@rows, row => row.id, columns(), Query { page_size: most_sitters })

  <section class="stack sitters" tabindex="-1">
    <data_table.Table table={@table} label="Sitters">
      view cell(row, field) {
        if field == "name" { <Name row={row}/> } else { <Actions row={row}/> }
      }
    </data_table.Table>
    <p class="muted">"{@rows.size} of {most_sitters} sitters"</p>
  </section>
}

view Name(row: Row) {
  <button
    class="link name"
    aria-label="Open {row.name}"
    aria-current={if row.id == session.sitter_id { "true" }}
    on.click={session.open(row.id)}
  >
    {row.name}
  </button>
}

view Actions(row: Row) {
  <span class="actions">
    <button
      class="small ghost"
      aria-label="Rename {row.name}"
      on.click={renaming.ask(row.id, row.name)}
    >
      "Rename"
    </button>
    <button
      class="small ghost"
      aria-label="Forget {row.name}"
      on.click={session.forget(row.id, row.name)}
    >
      "Forget"
    </button>
  </span>
}
