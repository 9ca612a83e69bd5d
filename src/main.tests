// Runs the real main on a simulated machine. The tests that do that are in end_to_end/.
import server/scenarios { run_command, write_file }

pub const files = "m.csv l.csv w.csv"

// Runs a test's commands on a machine that starts with these files.
pub fn with_tool(scene: fn()) {
  scenarios.run(main, autostart: false, () => {
    write_file("m.csv", "mailbox,size\nann,6GB\nbo,3GB\ncy,5GB\nsales,4GB\n")
    write_file(
      "l.csv",
      """
        user,mailbox,uses_per_week,essential,access
        bo,ann,40,yes,
        cy,sales,9,,
        ann,sales,2,,send as
        """,
    )
    write_file("w.csv", "from,to,transfer,help_desk\n2027-03-06,2027-03-20,10GB,3\n")
    write_file("b.csv", "from,reason\n2027-03-14,audit\n")
    scene()
  })
}

pub table Input | path: Str {
  mailboxes     | "m.csv"
  links         | "l.csv"
  weekends      | "w.csv"
  blackouts     | "b.csv"
}

pub fn csv_of(header: Str, rows: [Text]) -> Text { "{header}\n{rows.join("\n")}" }

const example: [(Str, [u8])] = embed "../example/"
const readme: [u8] = embed "../README.md"

test "the example prints what README.md shows" with scenarios {
  with_tool(() => {
    for (name, contents) in example { write_file(name, contents) }
    outcome = run_command("mailboxes.csv links.csv weekends.csv --blackouts blackouts.csv")
    expect outcome.exit_code == 0 and readme.contains("```\n{outcome.stdout}```\n")
  })
}

test "each command in README.md runs, and prints any excerpt that follows it" with scenarios {
  with_tool(() => {
    for (name, contents) in example { write_file("example/{name}", contents) }
    write_file("tmp/mailwaves", "")

    // Every other section is an excerpt, since they're between fences.
    var printed = "", commands = 0
    for at, section in readme.utf8_lossy().split_text("```\n").list() {
      if at % 2 == 1 { expect printed.contains(section) }
      for line in section.replace(" \\\n     ", "").lines() {
        outcome = run_command(line.strip_prefix("    tmp/mailwaves ") else continue)
        expect outcome.exit_code == 0
        (printed, commands) = (outcome.stdout, commands + 1)
      }
    }

    expect commands == 4
  })
}
