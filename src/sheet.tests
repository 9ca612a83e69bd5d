fn read_sample(text: Str) -> List<Row> {
  rows(text, Columns { required: ["name"], optional: ["size"] })
}

test "a spreadsheet's export is read, whatever its column order, case, spaces and empty rows" {
  found = read_sample("\u{feff}Size, NAME\r\n1.5GB, ann \r\n,\r\n\r\n2 KiB,\"lee, bo\"\r\n")
  expect found.map(row => (row.line, copy row.text("name"), row.bytes("size")))
    == [(2, "ann", 1_500_000_000), (5, "lee, bo", 2048)]
}

expect read_sample("name\nann")[0].text("size") == ""
expect read_sample("") fails Mistake { line: 1, message: "there's no column named \"name\"" }

expect read_sample("name,sise") fails Mistake {
  line: 1,
  message: "the column \"sise\" isn't one of name, size",
}

expect read_sample("name,Name") fails Mistake { line: 1, .. }
expect read_sample("name\nann\nbo,1") fails Mistake { line: 3, .. }

test "a cell that isn't a size or a count is refused" {
  row = read_sample(
    "name,size\nann,{each("", "-1", "big", "0.5", "0.5B", "99999999999999999999", "99999999999999999999B")}"
  )[0]
  expect row.bytes("size") fails Mistake { line: 2, .. }
  expect row.count("size") fails Mistake { line: 2, .. }
}

fn size_row(cell: Str) -> Row { read_sample("name,size\nann,\"{cell}\"")[0] }

const units: [(Str, Int)] = [
  ("B", 1),
  ("kB", 1_000),
  ("MB", 1_000_000),
  ("G", 1_000_000_000),
  ("gb", 1_000_000_000),
  ("Gb", 1_000_000_000),
  ("TB", 1_000_000_000_000),
  ("KiB", 1_024),
  ("GiB", 1_073_741_824),
]

test "a size is read in the unit that's written" (number: u16) {
  for (unit, bytes) in units {
    for space in ["", " "] {
      expect size_row("{number}{space}{unit}").bytes("size") == bytes * number
    }
  }
}

test "any number but a plain 0 needs a unit, however it's written" (whole: u64, digits: u8) {
  for start in ["", "0", "-", "+", ".", "1,", "1 "] {
    for end in ["", ".", ".0", ".{digits}", "e{digits}", "E+{digits}", ".5e-{digits}"] {
      cell = "{start}{whole}{end}"
      if cell == "0" { continue }
      expect size_row(cell).bytes("size") fails Mistake {
        line: 2,
        message: "size needs a unit such as GB, or B for bytes, but is \"{cell}\"",
      }
    }
  }
}

test "a cell that has a unit is never said to need one, whatever is around it" (number: u16) {
  for unit in units.map(each => each.0) + ["Go", "ГБ"] {
    for start in ["{number}", "{number}.5 ", "~{number}", ""] {
      for end in [".", "*", "/2", " {number}", " ({number})", " ({number} bytes)"] {
        cell = "{start}{unit}{end}"
        expect size_row(cell).bytes("size") fails Mistake {
          line: 2,
          message: "size should be a size such as 750MB or 1.5GB, but is \"{cell}\"",
        }
      }
    }
  }
}

expect size_row("0").bytes("size") == 0
