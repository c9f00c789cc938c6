// The growing fields that farmers have shared with the advisers.
import locale
import extra/data_table { DataTable }
import ../../src/shared_fields

pub view SharedFieldsTable() {
  live rows = Server.shared_fields.list()
  live columns = [
    data_table.column("name", "Field"),
    data_table.column("farmer", "Farmer"),
    data_table.column("crop", "Crop", filter: true),
    data_table.column("planted_on", "Planted"),
    data_table.column("stage", "Stage", sortable: false, filter: true),
    data_table.column("warmth", "Degree days"),
  ]
  live table = data_table.table(@rows, row => row.id, @columns, default_sort: "-warmth")

  <DataTable table={@table} label="Shared fields" empty="No farmer is sharing a growing field.">
    view cell(row, field) {
      match field {
        "name" => <a class="row-link" href="/fields/{row.id}">{row.name}</a>
        "planted_on" => "{locale.date(row.planted_on)}"
        else => "{@table.cell_text(row, field)}"
      }
    }
  </DataTable>
}
