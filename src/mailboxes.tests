test "a mailbox raises one ticket unless its row says otherwise" {
  expect parse("mailbox,size,tickets\nann,2GB,\nceo,9MB,4\nroom,0,0").mailboxes == [
    Mailbox { name: "ann", load: Load { bytes: 2_000_000_000, tickets: 1 } },
    Mailbox { name: "ceo", load: Load { bytes: 9_000_000, tickets: 4 } },
    Mailbox { name: "room", load: Load { bytes: 0, tickets: 0 } },
  ]
}

test "names are matched whatever their case" {
  directory = parse("mailbox,size\nann,1B\nÉva@a.example,1B")
  expect directory.find("éVA@A.example") == 1 and directory.find("eva@a.example") is none
}

expect parse("mailbox,size\nann,1B\nbo,1B\nANN,2B") fails sheet.Mistake {
  line: 4,
  message: "\"ANN\" is already on line 2",
}

expect parse("mailbox,size\n ,1B") fails sheet.Mistake {
  line: 2,
  message: "the mailbox has no name",
}

expect parse("mailbox,size\n\"a\nb\",1B") fails sheet.Mistake {
  line: 2,
  message: "mailbox has a line break or another control character",
}

expect parse("mailbox,size\nann,5000PB\nbo,5000PB") fails sheet.Mistake {
  line: 3,
  message: "the mailboxes add up to more than can be counted",
}

test "a pin is empty or a Saturday" {
  pins = parse("mailbox,size,pinned\nann,1B, 2027-03-06 \nbo,1B,\ncy,1B, ").mailboxes
    .map(mailbox => mailbox.pin)
  expect pins == [Date.read("2027-03-06"), none, none]

  expect parse("mailbox,size,pinned\nann,1B,\nbo,1B,2027-03-05") fails sheet.Mistake {
    line: 3,
    message: "pinned should be a Saturday, but is \"2027-03-05\"",
  }

  cell = each("yes", "no", "0", "2027-3-6", "20270306", "2027-02-34", "2027-03-06T00:00", "6/3/27")
  expect parse("mailbox,size,pinned\nann,1B,{cell}") fails sheet.Mistake { line: 2, .. }
}
