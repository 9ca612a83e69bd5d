// The command itself: it reads the files, prints the result and chooses the exit code.
import cli
import io
import system
import ./mailboxes
import ./sheet

// Divides mailboxes into migration weekends, keeping people with the mailboxes that they use.
data Options {
  mailboxes: cli.File,  // CSV: mailbox, size, and optionally tickets
}

Options is cli.Cli { mailboxes as "MAILBOXES" }

type BadInput { message: Text }

fn read_file<T: Owned>(file: cli.File, parse: fn(Str) -> T fails sheet.Mistake) -> T {
  text = io.read_text(file.path()) catch e { fail BadInput { message: e.unquoted() } }
  parse(text) catch e {
    fail BadInput { message: "{file.text()}:{e.line}: {e.message}" }
  }
}

fn main() -> u8 {
  options = cli.read<Options>("mailwaves") catch e { return cli.report(e) }
  directory = read_file(options.mailboxes, text => mailboxes.parse(text)) catch e {
    return io.report(2, "mailwaves: {system.unquoted_line(e.message)}")
  }

  Console.print("{directory.mailboxes.size} mailboxes")
  0
}
