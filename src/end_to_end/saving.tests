// What --save writes, and what it won't replace.
import sim
import server/scenarios {
  CommandResult, check_all_or_nothing, read_file_bytes, run_command, set_disk_fault, write_file,
}
import ../main { Input, csv_of, files, with_tool }

const nobody_moved = "mailbox,weekend,moved\nana,2027-03-06,\nben,2027-03-06,\ncy,2027-03-13,\n"
const ana_moved = "mailbox,weekend,moved\nana,2027-03-06,yes\nben,2027-03-06,\ncy,2027-03-13,\n"
const both_moved = "mailbox,weekend,moved\nana,2027-03-06,yes\nben,2027-03-06,yes\ncy,2027-03-13,\n"

test "a plan is saved in the order that it's printed" with scenarios {
  with_tool(() => {
    write_file("m.csv", "mailbox,size\n\"lee, jo\",6GB\nBo,1GB\nann,2GB\n=cy,5GB\n")
    write_file("l.csv", "user,mailbox,uses_per_week\nbo,ann,1\nbo,\"lee, jo\",1\n")
    write_file("w.csv", "from,transfer,help_desk\n2027-03-06,9GB,3\n2027-03-13,5GB,3\n")
    outcome = run_command("{files} --save plan.csv")
    expect outcome.exit_code == 0 and outcome == run_command(files)
    expect scenarios.read_file("plan.csv") == """
      mailbox,weekend,moved
      ann,2027-03-06,
      Bo,2027-03-06,
      "lee, jo",2027-03-06,
      =cy,2027-03-13,

      """
  })
}

test "the saved file is left alone if there's no plan, or it can't be written" with scenarios {
  with_tool(() => {
    write_file("plan.csv", nobody_moved)
    write_file("none.csv", "from,transfer,help_desk\n")
    expect run_command("m.csv l.csv none.csv --save plan.csv").exit_code == 1
    expect run_command("m.csv l.csv missing.csv --save plan.csv").exit_code == 2

    set_disk_fault(:full)
    outcome = run_command("{files} --save plan.csv")
    expect outcome.exit_code == 3 and outcome.stderr.contains("plan.csv")
    expect scenarios.read_file("plan.csv") == nobody_moved
  })
}

test "a plan is saved whole or not at all" with scenarios {
  with_tool(() => {
    write_file("plan.csv", nobody_moved)
    check_all_or_nothing("{files} --save plan.csv")
  })
}

test "a plan isn't saved over an input" with scenarios {
  with_tool(() => {
    path = each(Input.all).path
    before = read_file_bytes(path)
    outcome = run_command("{files} --blackouts b.csv --save ./{path}")
    expect outcome.exit_code == 2 and outcome.stderr.contains("would overwrite")
    expect read_file_bytes(path) == before
  })
}

// Ana and Ben can only move together on 2027-03-06 or 2027-03-20, and Cy only on 2027-03-13.
fn with_saved_plan(rows: Str, scene: fn()) {
  with_tool(() => {
    write_file("m.csv", "mailbox,size\nana,30GB\nben,5GB\ncy,50GB\n")
    write_file("l.csv", "user,mailbox,uses_per_week\nben,ana,10\n")
    write_file(
      "w.csv",
      "from,transfer,help_desk\n2027-03-06,40GB,2\n2027-03-13,60GB,2\n2027-03-20,40GB,2\n",
    )
    write_file("plan.csv", rows)
    scene()
  })
}

// Returns what's said when plan.csv is refused as a place to save.
fn refusal_to_save(options: Str = "") -> Text {
  before = read_file_bytes("plan.csv")
  outcome = run_command("{files} --save plan.csv {options}")
  expect outcome.exit_code == 2 and outcome.stdout == "" and read_file_bytes("plan.csv") == before
  outcome.stderr
}

test "a plan isn't saved over a finished move that it doesn't have" with scenarios {
  with_saved_plan(both_moved, () => {
    expect refusal_to_save()
      == "mailwaves: --save won't replace plan.csv: line 2 says that \"ana\" moved on 2027-03-06, and the new plan doesn't\n"

    write_file("old.csv", ana_moved)
    expect refusal_to_save("--earlier old.csv").contains("plan.csv: line 3 says that \"ben\" moved")

    write_file("old.csv", both_moved.replace("ana,2027-03-06", "ana,2027-02-27"))
    expect refusal_to_save("--earlier old.csv").contains("\"ana\" moved on 2027-03-06")

    write_file("plan.csv", "{nobody_moved}leo,2027-02-27,yes\n")
    expect refusal_to_save().contains("\"leo\" moved on 2027-02-27")
  })
}

test "a plan isn't saved over a file that can't be read as one" with scenarios {
  with_saved_plan(both_moved.replace("2027-03-06", "3/6/2027"), () => {
    expect refusal_to_save()
      == "mailwaves: --save won't replace plan.csv: it can't be read as a saved plan (line 2: weekend should be a date such as 2027-03-06, but is \"3/6/2027\")\n"

    for contents in ["notes".bytes, "\n".bytes, [0xff, 0xfe, 'm', 0]] {
      write_file("plan.csv", contents)
      expect refusal_to_save().contains("plan.csv: it can't be read as a saved plan")
    }
  })
}

test "a plan is saved over finished moves that it has too" with scenarios {
  with_saved_plan(both_moved, () => {
    expected = CommandResult {
      stdout: """
        Plan for 3 mailboxes, 85.0 GB in all
          Waves: 2 (2027-03-06 to 2027-03-13)
          Links that break for a time: 0 of 1
          Dates changed: 0

        Wave 1: weekend of 2027-03-06 (moved)
          2 mailboxes, 35.0 GB
            ana  30.0 GB
            ben   5.0 GB

        Wave 2: weekend of 2027-03-13
          1 mailbox, 50.0 GB of 60.0 GB, 1 of 2 tickets
            cy  50.0 GB

        Warnings: none. Nobody loses access.

        Changes: none.

        """,
    }

    expect run_command("{files} --earlier plan.csv --save plan.csv") == expected

    write_file("copy.csv", both_moved)
    write_file("plan.csv", ana_moved.replace("ana,2027-03-06,yes", "ANA,2027-03-06,true"))
    expect run_command("{files} --earlier copy.csv --save plan.csv") == expected
    expect scenarios.read_file("plan.csv") == both_moved
  })
}

test "an empty file, or a plan with no marks, is replaced" with scenarios {
  rows = each("", "mailbox,weekend,moved\nana,2027-03-20,\nben,2027-03-20,no\nleo,2027-03-13,\n")
  with_saved_plan(rows, () => {
    expect run_command("{files} --save plan.csv") == run_command(files)
    expect scenarios.read_file("plan.csv") == nobody_moved
  })
}

// What a plan file says of one mailbox.
table DrawnMark | cells: Str {
  announced     | "2027-03-13,"
  moved         | "2027-02-20,yes"
  moved_later   | "2027-02-27,yes"
  not_mentioned | ""
}

// Leo isn't one of the listed mailboxes.
fn marked_rows(marks: [DrawnMark]) -> List<Text> {
  names: [Str; 4] = ["ana", "ben", "cy", "leo"]
  List
    .filled_by(marks.size, at => "{names[at]},{marks[at].cells}")
    .filter(row => row.contains("2027"))
}

test "a save keeps every finished move, and is only refused if it would erase one" (
  held: [DrawnMark; 4],
  earlier: [DrawnMark; 3]?,
) with scenarios {
  with_saved_plan(csv_of("mailbox,weekend,moved", marked_rows(held)), () => {
    var command = copy files
    if earlier is some(marks) {
      write_file("old.csv", csv_of("mailbox,weekend,moved", marked_rows(marks)))
      command += " --earlier old.csv"
    }

    expect run_command("{command} --save fresh.csv").exit_code == 0
    fresh = scenarios.read_file("fresh.csv") else panic("it was saved")
    moves = marked_rows(held).filter(row => row.ends_with(",yes"))
    before = scenarios.read_file("plan.csv")
    outcome = run_command("{command} --save plan.csv")
    if moves.first_where(row => not fresh.lines().has(row)) is some(erased) {
      expect scenarios.read_file("plan.csv") == before
      expect outcome.exit_code == 2 and outcome.stdout == ""
      expect outcome.stderr.contains("\"{erased.cut(',').0}\" moved")
    } else {
      expect outcome.exit_code == 0 and scenarios.read_file("plan.csv") == fresh
    }
  })
}

// The byte is one of those before the mark, or the file would no longer have it.
test "a file is kept however the text before its mark is damaged" (position: u16, new_byte: u8)
    with scenarios {
  with_saved_plan("", () => {
    var bytes = copy nobody_moved.bytes
    bytes[Int(position) % bytes.size] = new_byte
    write_file("plan.csv", concat([bytes, "di,2027-02-27,yes\n"]))
    expect refusal_to_save().contains("plan.csv")
  })
}

test "a move that's marked during a replan is kept, up to the last look" with scenarios {
  with_saved_plan("", () => {
    var endings = List<(Int, Bool)>()
    for operation in 1..100 {
      write_file("plan.csv", nobody_moved)
      (outcome, edit_made) = sim.pause_at_file_operation(
        operation,
        1m,
        () => run_command("{files} --earlier plan.csv --save plan.csv"),
        _ => write_file("plan.csv", ana_moved),
      )

      if edit_made is none { break }
      saved = scenarios.read_file("plan.csv") else panic("it's never removed")
      endings.push((outcome.exit_code, saved.contains("ana,2027-03-06,yes")))
    }

    // In turn, the mark is read with the earlier plan, seen at the first look, seen at the last,
    // too late for that, and made in the new file.
    endings.dedup()
    expect endings == [(0, true), (2, true), (3, true), (0, false), (0, true)]
  })
}

test "a plan isn't saved over the links, by another spelling of their path" with scenarios {
  with_tool(() => {
    write_file("m.csv", "mailbox,size\nana,30GB\nben,5GB\ncy,20GB\n")
    links = "user,mailbox,uses_per_week\nben,ana,10\n"
    write_file("l.csv", links)
    write_file("w.csv", "from,to,transfer,help_desk\n2027-03-06,2027-03-20,40GB,2\n")
    expect run_command("{files} --save ./l.csv") == CommandResult {
      exit_code: 2,
      stderr: "mailwaves: --save would overwrite one of the inputs (see --help)\n",
    }

    expect scenarios.read_file("l.csv") == links
  })
}
