// The shared fields where a tip is due, coming up or done.
import time { Date }
import extra/data_table
import ../../src/reach { TipStatus }
import ./tip_parts { ExpiryBadge }
import ./wording { due_around }

// The list isn't awaited, so the tip can be edited while it's being worked out.
pub view WhereItApplies(tip_id: Str, today: Date) {
  live rows = Server.reach.of_tip(tip_id)
  live columns = [
    data_table.column("name", "Field", sortable: false, cell_class: "wrap"),
    data_table.column("farmer", "Farmer", sortable: false, cell_class: "wrap"),
    data_table.column("when", "Status", cell_class: "wrap", has_data: false),
  ]
  live table = data_table.table(@rows, row => row.id, @columns)

  <section>
    <h2>"Where it applies"</h2>
    if @rows.failure is some(error) {
      <p class="alert danger">{error.message}</p>
    } else if @rows?.is_empty() == true {
      <p class="empty">"No shared field has this tip due, or coming up in the next two weeks."</p>
    } else {
      <data_table.Table table={@table} label="Where it applies">
        view cell(row, field) {
          match field {
            "name" => <a class="row-link name" href="/fields/{row.id}">{row.name}</a>
            "farmer" => <span class="name">{row.farmer}</span>
            else => <StatusCell status={row.status} today={today}/>
          }
        }
      </data_table.Table>
      <data_table.Footer table={@table}/>
    }
  </section>
}

view StatusCell(status: TipStatus, today: Date) {
  match status {
    :due(expires_in) => <ExpiryBadge expires_in={expires_in}/>
    :coming_up(date) => "{due_around(date, today)}"
    :done => <span class="muted">"Done"</span>
  }
}
