// The command itself: it reads the files, prints the result and chooses the exit code.
import cli
import io
import system
import ./calendar { Calendar }
import ./links
import ./mailboxes
import ./migration { Migration }
import ./plan { Plan }
import ./plan_file
import ./planner
import ./report
import ./sheet

// The same files always give the same plan, whatever today's date is.
claim never uses Clock
claim never uses Random

// Divides mailboxes into migration weekends, keeping people with the mailboxes that they use.
data Options {
  mailboxes: cli.File,   // CSV: mailbox, size, and optionally tickets and pinned
  links: cli.File,       // CSV: user, mailbox, uses_per_week, and optionally essential and access
  weekends: cli.File,    // CSV: from, transfer, help_desk, and optionally to
  blackouts: cli.File?,  // CSV: from, and optionally to and reason
  earlier: cli.File?,    // CSV: mailbox, weekend, and optionally moved
  save: cli.File?,       // also write the plan there, as CSV that --earlier can read
}

Options is cli.Cli {
  mailboxes as "MAILBOXES", links as "LINKS", weekends as "WEEKENDS"
}

type BadInput { message: Text }

fn read_file<T: Owned>(file: cli.File, parse: fn(Str) -> T fails sheet.Mistake) -> T {
  text = io.read_text(file.path()) catch e { fail BadInput { message: e.unquoted() } }
  parse(text) catch e {
    fail BadInput { message: "{file.text()}:{e.line}: {e.message}" }
  }
}

fn read_migration(options: Options) -> Migration {
  directory = read_file(options.mailboxes, text => mailboxes.parse(text))
  all_links = read_file(options.links, text => links.parse(text, directory))
  offered = read_file(options.weekends, text => calendar.parse_weekends(text))
  var blackouts = List<calendar.Blackout>()
  if options.blackouts is some(file) {
    blackouts = read_file(file, text => calendar.parse_blackouts(text))
  }

  earlier = if options.earlier is some(file) {
    read_file(file, text => plan_file.parse(text, directory))
  } else {
    plan_file.Earlier { mailboxes: directory.mailboxes }
  }

  Migration {
    calendar: Calendar(offered, blackouts, mailboxes.moved_dates(earlier.mailboxes)),
    mailboxes: earlier.mailboxes,
    links: all_links,
    is_replan: options.earlier is not none,
    dropped: earlier.dropped,
  }
}

// Only the earlier plan may be replaced. A file that can't be looked at is reported when it's read
// or written.
fn would_overwrite_input(options: Options) -> Bool {
  save = options.save else return false
  inputs: List<cli.File?> = [options.mailboxes, options.links, options.weekends, options.blackouts]
  inputs.any(
    input => input is some(file) and (io.is_same_file(file.path(), save.path()) catch _ { false })
  )
}

// Why the --save file has to stay as it is.
type Irreplaceable { reason: Text }

// Rule 15. Only an ordinary file is read, since a pipe would wait for a writer.
fn check_replaceable(file: cli.File, migration: Migration) {
  stat = io.stat(file.path()) else return
  if stat.kind is not :file or stat.size == 0 { return }

  erased = plan_file.first_erased_move(io.read_text(file.path()), migration) catch e {
    detail = match e {
      io.Error(error) => error.unquoted()
      sheet.Mistake(mistake) => "line {mistake.line}: {mistake.message}"
    }

    fail Irreplaceable { reason: "it can't be read as a saved plan ({detail})" }
  }

  if erased is some(plan_file.Entry { line, name, saturday, .. }) {
    fail Irreplaceable {
      reason: "line {line} says that \"{name}\" moved on {saturday}, and the new plan doesn't",
    }
  }
}

fn report_irreplaceable(code: u8, file: cli.File, refusal: Irreplaceable) -> u8 {
  message = "--save won't replace {file.text()}: {refusal.reason}"
  io.report(code, "mailwaves: {system.unquoted_line(message)}")
}

// The file is opened before the plan is printed, but only replaced afterward. If it were replaced
// and the printout lost, the next run would start from dates that nobody had seen.
fn print_and_save(printout: Str, file: cli.File, migration: Migration, plan: Plan) {
  io.save_with(file.path(), add => {
    // Rule 15. The last look comes after the printout, which waits for as long as its reader does.
    claim if succeeds {
      after io.write_stdout(_) returned _ {
        check_replaceable(file: file, migration: migration) returned _
      }
    }

    add(plan_file.text(migration, plan))
    io.write_stdout(printout)
    check_replaceable(file, migration)
  })
}

fn main() -> u8 {
  // Once there's a plan, exit code 0 means that all of its text was printed, and nothing else was.
  claim if result == 0 {
    every report.of_plan(_, _) returned text { io.printed() == text.bytes }
  }

  claim if result == 0 {
    after planner.make_plan(_, _) returned _ { report.of_plan returned _ }
  }

  // Rule 15. No file is written unless there's a plan, and then only by a save that's all or
  // nothing.
  claim before io.save_with(_, _, _) { planner.make_plan returned _ }
  claim never uses files except [files.read, io.save_with]

  // Rule 15. Every save takes the last look.
  claim never uses io.save_with except [print_and_save]

  options = cli.read<Options>("mailwaves", reject_repeats: true) catch e { return cli.report(e) }
  if would_overwrite_input(options) {
    return cli.report(cli.invalid("mailwaves", "--save would overwrite one of the inputs"))
  }

  migration = read_migration(options) catch e {
    return io.report(2, "mailwaves: {system.unquoted_line(e.message)}")
  }

  // A path that can't even be looked at is reported by the save.
  if options.save is some(file) {
    (check_replaceable(file, migration) catch io.Error(_) {}) catch refusal {
      return report_irreplaceable(2, file, refusal)
    }
  }

  plan = planner.make_plan(migration) catch obstacle {
    io.print_error(report.of_obstacle(migration, obstacle))
    return 1
  }

  printout = report.of_plan(migration, plan)
  {
    if options.save is some(file) {
      print_and_save(printout, file, migration, plan) catch Irreplaceable(refusal) {
        return report_irreplaceable(3, file, refusal)
      }
    } else {
      io.with_stdout(add => add(printout))
    }
  } catch e {
    return io.report(3, "mailwaves: the plan wasn't written in full: {e}")
  }

  0
}
