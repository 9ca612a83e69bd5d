// A plan as a CSV file, for a later run to start from.
import csv
import ./migration { Migration }
import ./plan { Plan }

// Names are written exactly, even one that looks like a formula, since they have to be read back.
pub fn text(migration: Migration, plan: Plan) -> Text {
  var lines = "mailbox,weekend,moved\n"
  for wave in plan.waves {
    for mailbox in wave.by_name(migration) {
      csv.add_exact_row(edit lines, [mailbox.name, "{wave.weekend.saturday}", ""], ',', :lf)
    }
  }

  lines
}
