// Reads a CSV file whose first row names its columns. Every mistake gives its line.
import csv
import settings
import time
import unicode

pub data Mistake { line: Int, message: Text }

pub data Columns { required: List<Text>, optional: List<Text> }

pub type Row { pub readonly line: Int, cells: Map<Text, Text> }

// Returns the rows that have something in them.
pub fn rows(text: Str, columns: Columns) -> List<Row> {
  var found = List<Row>()
  {
    var reader = csv.named_reader(text, ',')
    reader.rename_columns(name => name.trim().lower_ascii())
    columns.check(reader.names)
    while reader.next() {
      if reader.row.all(cell => cell.is_blank()) { continue }
      var cells = Map<Text, Text>()
      for at, name in reader.names { cells[name] = unicode.trim(reader.row[at]) }
      found.push(Row { line: reader.line, cells })
    }
  } catch csv.ParseError(e) {
    fail Mistake { line: e.line, message: "{e.kind.message()}" }
  }

  found
}

// An unknown column is refused, since ignoring a misspelled one would silently drop what it says.
fn Columns.check(self, names: [Text]) {
  if @required.first_where(name => not names.has(name)) is some(missing) {
    fail Mistake { line: 1, message: "there's no column named \"{missing}\"" }
  }

  known = @required + @optional
  if names.first_where(name => not known.has(name)) is some(unknown) {
    choices = known.join(", ")
    fail Mistake { line: 1, message: "the column \"{unknown}\" isn't one of {choices}" }
  }
}

pub fn Row.mistake(self, message: Str) -> Mistake { Mistake { line: @line, message } }

// The mistake of a cell that doesn't hold what its column is for.
pub fn Row.expected(self, column: Str, wanted: Str) -> Mistake {
  @mistake("{column} should be {wanted}, but is \"{@text(column)}\"")
}

// An optional column that was left out reads as an empty cell.
pub fn Row.text(self, column: Str) -> Str {
  if @cells.get(column) is some(cell) { cell } else { "" }
}

// Text that will be printed, where a line break or an escape code could pass for part of the plan.
pub fn Row.label(self, column: Str) -> Str {
  text = @text(column)
  if text.chars.any(c => c.is_unsafe_to_print()) {
    fail @mistake("{column} has a line break or another control character")
  }

  text
}

pub fn Row.bytes(self, column: Str) -> Int {
  // No size is read in a unit that wasn't written.
  claim if succeeds { @text(column) == "0" or ends_in_letter(@text(column)) }

  text = @text(column)
  ends_in_unit = text.bytes.last() is some(last) and last.is_letter()
  if ends_in_unit or text == "0" {
    if settings.SizeBase.decimal.parse_size(text) is some(bytes) { return bytes }
  } else if is_bare_number(text) {
    fail @mistake("{column} needs a unit such as GB, or B for bytes, but is \"{text}\"")
  }

  fail @expected(column, "a size such as 750MB or 1.5GB")
}

// It has a digit, and no letter but an exponent's.
fn is_bare_number(text: Str) -> Bool {
  text.chars.any(c => c.is_digit())
    and text.chars.all(c => c is 'e' | 'E' or not unicode.is_letter(c))
}

spec fn ends_in_letter(text: [u8]) -> Bool { text.last() is some('a'..='z' | 'A'..='Z') }

pub fn Row.count(self, column: Str) -> Int {
  if @text(column).to_int() is some(number) and number >= 0 { return number }
  fail @expected(column, "a whole number, 0 or more")
}

pub fn Row.date(self, column: Str) -> time.Date {
  time.Date.read(@text(column)) else fail @expected(column, "a date such as 2027-03-06")
}

pub fn Row.saturday(self, column: Str) -> time.Date {
  day = @date(column)
  if day.weekday() != 6 { fail @expected(column, "a Saturday") }
  day
}

// Any other word is refused, since taking it for "no" could split an essential link, or move a
// mailbox twice.
pub fn Row.flag(self, column: Str) -> Bool {
  match @text(column).lower_ascii() {
    "yes" | "true" => true
    "no" | "false" | "" => false
    else => fail @expected(column, "yes, no or empty")
  }
}
