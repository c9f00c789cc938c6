// Every tip, for the advisers.
import icons { Icon }
import extra/data_table { DataTable }
import ../../src/tips
import ./layout { AdviserShell }

view TipsScreen() at "/tips" in AdviserShell {
  live rows = await Server.tips.list()
  live columns = [
    data_table.column("title", "Tip", cell_class: "wrap"),
    data_table.column("crop", "Crop", filter: true),
    data_table.column("stages", "Shown during", sortable: false, cell_class: "wrap"),
    data_table.column("topic", "Topic", filter: true),
    data_table.column("author", "Written by"),
    data_table.column("counts.due", "Due", searchable: false),
    data_table.column("counts.done", "Done", searchable: false),
    data_table.column("counts.coming_up", "Coming up", searchable: false),
  ]
  live table = data_table.table(@rows, row => row.id, @columns)

  <title>"Tips"</title>
  <header>
    <hgroup>
      <h1>"Tips"</h1>
      <p>"Write a tip once. Each farmer gets it when their own field reaches its stage."</p>
    </hgroup>
    <a class="button primary" href="/tips/new"><Icon name={icons.plus}/>"Post a tip"</a>
  </header>
  <DataTable table={@table} label="Tips" class="in-pane" empty="Nobody has posted a tip yet.">
    view cell(row, field) {
      match field {
        "title" => <a class="row-link" href="/tips/{row.id}">{row.title}</a>
        else => "{@table.cell_text(row, field)}"
      }
    }
  </DataTable>
  if not @rows.is_empty() {
    <p class="muted">"The numbers count shared fields. Coming up covers the next two weeks."</p>
  }
}
