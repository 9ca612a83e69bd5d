import ./samples { day }

fn directory() -> Directory { mailboxes.parse("mailbox,size\nann,1B\nbo,1B\ncy,1B") }

fn mistake_in(rows: Str) -> Text {
  _ = parse("mailbox,weekend,moved\n{rows}", directory()) catch e { return "{e.line}: {e.message}" }

  "none"
}

test "each mailbox has moved, has a date or is new, and any other row is dropped" {
  rows = "CY,2027-03-06,TRUE\nLeo,2027-03-20,no\nann,2027-03-13,"
  earlier = parse("mailbox,weekend,moved\n{rows}", directory())
  expect earlier.mailboxes.map(each => each.status) == [:announced(day(7)), :new, :moved(day(0))]
  expect earlier.dropped == [Dropped { name: "Leo", saturday: day(14) }]
}

test "the moved column may be left out" {
  earlier = parse("weekend,mailbox\n2027-03-06,ann", directory())
  expect earlier.mailboxes[0].status == :announced(day(0))
}

test "a row that can't be trusted is refused, even if it would be dropped" {
  expect mistake_in("ann,2027-03-06,\nANN,2027-03-06,") == `3: "ANN" is already on line 2`
  expect mistake_in("leo,2027-03-06,\nLeo,2027-03-13,") == `3: "Leo" is already on line 2`
  expect mistake_in("{each("ann", "leo")},2027-03-07,")
    == `2: weekend should be a Saturday, but is "2027-03-07"`
  expect mistake_in("ann,,") == `2: weekend should be a date such as 2027-03-06, but is ""`
  expect mistake_in("leo,2027-03-06,yes")
    == `2: "leo" has moved, but isn't one of the listed mailboxes`
  expect mistake_in("ann,2027-03-06,done") == `2: moved should be yes, no or empty, but is "done"`
  expect mistake_in(",2027-03-06,") == "2: the mailbox has no name"
  expect mistake_in("\"a\nb\",2027-03-06,")
    == "2: mailbox has a line break or another control character"
}
