// A plan as a CSV file, for a later run to start from.
import csv
import time { Date }
import unicode
import ./mailboxes { Directory, Mailbox }
import ./migration { Dropped, Migration }
import ./plan { Plan }
import ./sheet

// Names are written exactly, even one that looks like a formula, since they have to be read back.
pub fn text(migration: Migration, plan: Plan) -> Text {
  var lines = "mailbox,weekend,moved\n"
  for wave in plan.waves {
    for mailbox in wave.by_name(migration) {
      moved = if mailbox.has_moved() { "yes" } else { "" }
      csv.add_exact_row(edit lines, [mailbox.name, "{wave.saturday}", moved], ',', :lf)
    }
  }

  lines
}

// What one row says.
pub data Entry { line: Int, name: Text, saturday: Date, has_moved: Bool }

fn for_each_entry(text: Str, handle: fn(Entry) fails sheet.Mistake) {
  columns = sheet.Columns { required: ["mailbox", "weekend"], optional: ["moved"] }
  var line_by_key = Map<Text, Int>()
  for row in sheet.rows(text, columns) {
    name = mailboxes.parse_name(row)
    key = unicode.name_key(name)
    if line_by_key.get(key) is some(line) {
      fail row.mistake("\"{name}\" is already on line {line}")
    }

    line_by_key[key] = row.line
    saturday = row.saturday("weekend")
    handle(Entry { line: row.line, name, saturday, has_moved: row.flag("moved") })
  }
}

// `mailboxes` are the directory's, each with its status.
pub data Earlier { mailboxes: List<Mailbox>, dropped: List<Dropped> = [] }

pub fn parse(text: Str, directory: Directory) -> Earlier {
  var earlier = Earlier { mailboxes: directory.mailboxes }
  for_each_entry(text, (Entry { line, name, saturday, has_moved }) => {
    if directory.find(name) is some(position) {
      earlier.mailboxes[position].status = if has_moved {
        :moved(saturday)
      } else {
        :announced(saturday)
      }
    } else if has_moved {
      message = "\"{name}\" has moved, but isn't one of the listed mailboxes"
      fail sheet.Mistake { line, message }
    } else {
      earlier.dropped.push(Dropped { name, saturday })
    }
  })

  earlier
}

// The first finished move that this text has, and that a plan for the migration wouldn't.
pub fn first_erased_move(text: Str, migration: Migration) -> Entry? {
  var kept = Set<(Text, Date)>()
  for mailbox in migration.mailboxes {
    if mailbox.status is :moved(saturday) { kept.add((unicode.name_key(mailbox.name), saturday)) }
  }

  var moves = List<Entry>()
  for_each_entry(text, entry => if entry.has_moved { moves.push(entry) })
  try moves.first_where(entry => not kept.has((unicode.name_key(entry.name), entry.saturday)))
}
