// The mailboxes that have to move. Other modules refer to one by its position in the file.
import time { Date }
import unicode
import ./load { Load }
import ./sheet

// What the earlier plan says of a mailbox. Each date is a Saturday.
pub type Status = new | announced(Date) | moved(Date)

// `pin` is the only Saturday that it may be scheduled for.
pub data Mailbox { name: Text, load: Load, status: Status = :new, pin: Date? = none }
  where load.bytes >= 0 and load.tickets >= 0

pub fn Mailbox.has_moved(self) -> Bool { @status is :moved(_) }

pub fn Mailbox.is_announced(self) -> Bool { @status is :announced(_) }

// The date that it was announced for, or that it moved on.
pub fn Mailbox.earlier_date(self) -> Date? {
  match @status {
    :new => none
    :announced(saturday) | :moved(saturday) => saturday
  }
}

// A pin asks nothing of a mailbox that has moved.
pub fn Mailbox.pin_left(self) -> Date? {
  if @has_moved() { none } else { @pin }
}

// One that has moved on another weekend isn't called pinned, as that would pass for its pin.
pub fn Mailbox.is_pinned(self) -> Bool {
  if @status is :moved(saturday) { @pin == saturday } else { @pin is not none }
}

// What it still asks of a weekend.
pub fn Mailbox.load_left(self) -> Load {
  claim result == if @status is :new | :announced(_) { @load } else { Load {} }

  if @has_moved() { Load {} } else { @load }
}

// The Saturdays that any of these moved on, in order.
pub fn moved_dates(mailboxes: [Mailbox]) -> List<Date> {
  moved = mailboxes.filter(mailbox => mailbox.has_moved())
  Set.of(moved.filter_map(mailbox => mailbox.earlier_date())).keys().sorted()
}

pub type Directory { pub readonly mailboxes: List<Mailbox>, position_by_key: Map<Text, Size> }

// Mail systems ignore case, so "Ann" and "ann" are one mailbox.
pub fn Directory.find(self, name: Str) -> Size? { try @position_by_key.get(unicode.name_key(name)) }

// The total is checked here, so that no sum of mailboxes can overflow later.
pub fn parse(text: Str) -> Directory {
  columns = sheet.Columns { required: ["mailbox", "size"], optional: ["tickets", "pinned"] }
  rows = sheet.rows(text, columns)
  var directory = Directory { mailboxes: [], position_by_key: Map() }, total = Load {}
  for position, row in rows {
    mailbox = parse_mailbox(row)
    if directory.find(mailbox.name) is some(earlier) {
      fail row.mistake("\"{mailbox.name}\" is already on line {rows[earlier].line}")
    }

    total = total.checked_plus(mailbox.load)
      else fail row.mistake("the mailboxes add up to more than can be counted")
    directory.position_by_key[unicode.name_key(mailbox.name)] = position
    directory.mailboxes.push(mailbox)
  }

  directory
}

fn parse_mailbox(row: sheet.Row) -> Mailbox {
  name = parse_name(row)
  tickets = if row.text("tickets").is_empty() { 1 } else { row.count("tickets") }
  pin: Date? = if row.text("pinned").is_empty() { none } else { row.saturday("pinned") }
  Mailbox { name, load: Load { bytes: row.bytes("size"), tickets }, pin }
}

pub fn parse_name(row: sheet.Row) -> Str {
  name = row.label("mailbox")
  if name.is_empty() { fail row.mistake("the mailbox has no name") }
  name
}
