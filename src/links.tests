import ./mailboxes

fn parse_rows(rows: Str) -> List<Link> {
  directory = mailboxes.parse("mailbox,size\nann,1B\nbo,1B")
  parse("user,mailbox,uses_per_week,essential,access\n{rows}", directory)
}

fn mistake_in(rows: Str) -> Text {
  _ = parse_rows(rows) catch e { return "{e.line}: {e.message}" }
  "none"
}

expect parse_rows("Bo,ann,12,YES,calendar\nann,bo,0.25,,") == [
  Link { user: 1, owner: 0, uses: 12, is_essential: true, access: "calendar" },
  Link { user: 0, owner: 1, uses: 0.25 },
]

expect parse_rows("ann,bo,1,true,\nann,bo,1,no,\nann,bo,1,FALSE,").map(link => link.is_essential)
  == [true, false, false]

test "a row that can't be trusted is refused" {
  expect mistake_in("cy,ann,1,,") == `2: user should be one of the listed mailboxes, but is "cy"`
  expect mistake_in("ann,,1,,") == `2: mailbox should be one of the listed mailboxes, but is ""`
  expect mistake_in("ann,bo,-1,,")
    == `2: uses_per_week should be a number such as 12 or 0.25, but is "-1"`
  expect mistake_in("ann,bo,0.125,,")
    == `2: uses_per_week should be a number such as 12 or 0.25, but is "0.125"`
  expect mistake_in("ann,bo,1,,a\u{1b}[2K")
    == "2: access has a line break or another control character"
  expect mistake_in("ann,bo,1,x,") == `2: essential should be yes, no or empty, but is "x"`
  expect mistake_in("ann,bo,1e10,,\nbo,ann,0.01,,")
    == "3: the uses add up to more than can be counted"
}
