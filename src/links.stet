// Who uses whose mailbox, and how often.
import ./mailboxes { Directory }
import ./sheet

// It has decimals for what's used less than weekly: once a month is about 0.25.
pub type UsesPerWeek = Decimal(2)

// `user` and `owner` are positions in the list of mailboxes.
pub data Link {
  user: Size,
  owner: Size,
  uses: UsesPerWeek,
  is_essential: Bool = false,
  access: Text = "",  // What the user does there, such as "calendar". It may be empty.
}

// The planner multiplies uses by weeks apart. Under this total that can't overflow, whatever the
// dates are.
const max_total_uses: UsesPerWeek = 10_000_000_000

pub fn parse(text: Str, directory: Directory) -> List<Link> {
  columns = sheet.Columns {
    required: ["user", "mailbox", "uses_per_week"],
    optional: ["essential", "access"],
  }

  var links = List<Link>(), total: UsesPerWeek = 0
  for row in sheet.rows(text, columns) {
    link = Link {
      user: parse_position(row, "user", directory),
      owner: parse_position(row, "mailbox", directory),
      uses: parse_uses(row),
      is_essential: row.flag("essential"),
      access: row.label("access"),
    }

    if link.uses > max_total_uses - total {
      fail row.mistake("the uses add up to more than can be counted")
    }

    total += link.uses
    links.push(link)
  }

  links
}

fn parse_position(row: sheet.Row, column: Str, directory: Directory) -> Size {
  directory.find(row.text(column)) else fail row.expected(column, "one of the listed mailboxes")
}

fn parse_uses(row: sheet.Row) -> UsesPerWeek {
  if UsesPerWeek.read(row.text("uses_per_week")) is some(uses) and uses >= 0 { return uses }
  fail row.expected("uses_per_week", "a number such as 12 or 0.25")
}
