// A plan as a CSV file, for a later run to start from.
import csv
import unicode
import ./mailboxes { Directory, Mailbox }
import ./migration { Dropped, Migration }
import ./plan { Plan }
import ./sheet

// Names are written exactly, even one that looks like a formula, since they have to be read back.
pub fn text(migration: Migration, plan: Plan) -> Text {
  var lines = "mailbox,weekend,moved\n"
  for wave in plan.waves {
    for mailbox in wave.by_name(migration) {
      moved = if mailbox.has_moved() { "yes" } else { "" }
      csv.add_exact_row(edit lines, [mailbox.name, "{wave.saturday}", moved], ',', :lf)
    }
  }

  lines
}

// `mailboxes` are the directory's, each with its status.
pub data Earlier { mailboxes: List<Mailbox>, dropped: List<Dropped> = [] }

pub fn parse(text: Str, directory: Directory) -> Earlier {
  columns = sheet.Columns { required: ["mailbox", "weekend"], optional: ["moved"] }
  var earlier = Earlier { mailboxes: directory.mailboxes }, line_by_key = Map<Text, Int>()
  for row in sheet.rows(text, columns) {
    name = mailboxes.parse_name(row)
    key = unicode.name_key(name)
    if line_by_key.get(key) is some(line) {
      fail row.mistake("\"{name}\" is already on line {line}")
    }

    line_by_key[key] = row.line
    saturday = row.saturday("weekend")
    has_moved = row.flag("moved")
    if directory.find(name) is some(position) {
      earlier.mailboxes[position].status = if has_moved {
        :moved(saturday)
      } else {
        :announced(saturday)
      }
    } else if has_moved {
      fail row.mistake("\"{name}\" has moved, but isn't one of the listed mailboxes")
    } else {
      earlier.dropped.push(Dropped { name, saturday })
    }
  }

  earlier
}
