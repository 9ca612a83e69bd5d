// The command itself: it reads the files, prints the result and chooses the exit code.
import cli
import io
import system
import ./links
import ./mailboxes
import ./sheet

// Divides mailboxes into migration weekends, keeping people with the mailboxes that they use.
data Options {
  mailboxes: cli.File,  // CSV: mailbox, size, and optionally tickets
  links: cli.File,      // CSV: user, mailbox, uses_per_week, and optionally essential and access
}

Options is cli.Cli { mailboxes as "MAILBOXES", links as "LINKS" }

type BadInput { message: Text }

fn read_file<T: Owned>(file: cli.File, parse: fn(Str) -> T fails sheet.Mistake) -> T {
  text = io.read_text(file.path()) catch e { fail BadInput { message: e.unquoted() } }
  parse(text) catch e {
    fail BadInput { message: "{file.text()}:{e.line}: {e.message}" }
  }
}

fn summarize(options: Options) -> Text {
  directory = read_file(options.mailboxes, text => mailboxes.parse(text))
  all_links = read_file(options.links, text => links.parse(text, directory))
  "{directory.mailboxes.size} mailboxes, {all_links.size} links"
}

fn main() -> u8 {
  options = cli.read<Options>("mailwaves") catch e { return cli.report(e) }
  summary = summarize(options) catch e {
    return io.report(2, "mailwaves: {system.unquoted_line(e.message)}")
  }

  Console.print(summary)
  0
}
