// The whole class in a table, for finding who writes to someone.
import browser
import icons { Icon }
import extra/data_table { DataTable }
import ../reunion
import ../rules/register
import ./pieces { NameButton, ReasonText }

fn download() {
  Files.download(File([register.as_csv(reunion.ledger)], "who-writes-to-whom.csv"))
}

pub view ClassList() {
  live rows = register.rows(reunion.ledger)
  live columns = [
    data_table.column("name", "Classmate"),
    data_table.column("contact", "Contact", filter: true),
    data_table.column("writer", "Writer", filter: true),
    data_table.column("reason", "Reason", cell_class: "wrap"),
    data_table.column("posted", "Posted", filter: true),
  ]
  live table = data_table.table(@rows, row => row.name, @columns)

  <div class="register paper">
    <DataTable table={@table} label="The class">
      view cell(row, field) {
        match field {
          "name" => <NameButton id={row.id}/>
          "reason" => <ReasonText plan={reunion.current} id={row.id}/>
          else => "{@table.cell_text(row, field)}"
        }
      }
      view buttons() {
        <button on.click={download()}><Icon name={icons.download}/>"Download all"</button>
      }
    </DataTable>
  </div>
}
