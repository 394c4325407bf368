// The whole class as one list, with a row for each classmate.
import csv
import fields
import ./ledger { Ledger }
import ./people { Id }
import ./ties

// An unplaced classmate's reason is left blank. It may hint at a forbidden pair, and these rows
// go into a file that could be passed around.
pub data Row { id: Id, name: Text, contact: Text, writer: Text, reason: Text, posted: Text }
pub Row is fields.Fields

pub fn rows(ledger: Ledger) -> List<Row> {
  claim result.size == ledger.size()
  claim every id, row in result {
    row.posted == if ledger.posted.has(id) { "yes" } else { "" }
  }

  claim every id, row in result {
    row.name == ledger.people[id].name
      and if ledger.writers[id] is some(writer) {
        row.writer == ledger.people[writer].name
      } else {
        row.writer == "Unplaced" and row.reason == ""
      }
  }

  ledger.ids().map(id => row_for(ledger, id))
}

fn row_for(ledger: Ledger, id: Id) -> Row {
  person = ledger.people[id]
  contact = if person.is_silent { "Long-silent" } else { "In touch" }
  posted = if ledger.posted.has(id) { "yes" } else { "" }
  row = Row { id, name: person.name, contact, writer: "Unplaced", reason: "", posted }
  writer = ledger.people[ledger.writers[id] else return row]
  Row { ..row, writer: writer.name, reason: ties.reason(writer, person) }
}

pub fn as_csv(ledger: Ledger) -> Text {
  var out = csv.Writer.for_people(',')
  out.write_row(["Classmate", "Contact", "Writer", "Reason", "Posted"])
  for row in rows(ledger) {
    out.write_row([row.name, row.contact, row.writer, row.reason, row.posted])
  }

  // Excel needs the byte order mark to read accents.
  "\u{feff}{out.take_text()}"
}
