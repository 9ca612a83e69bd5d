import ./samples { day, essential, link, weekend }

// There's no weekend in week 1.
fn sample() -> Migration {
  samples.migration(
    [4, 3, 3, 0],
    [essential(0, 1), link(2, 0, 5), link(1, 3, 1), link(2, 2, 1)],
    [weekend(0, 7, 4), weekend(2, 10, 3)],
  )
}

test "a proposal that reaches a limit exactly gives its waves and warnings" {
  plan = Plan.checked(sample(), [0, 0, 1, 0]) else panic("it keeps the rules")
  expect plan.waves.map(wave => (wave.members, wave.load.bytes)) == [([0, 1, 3], 7), ([2], 3)]
  expect plan.outages.map(each => "{each.link.user} {each.from} {each.until} {each.days}")
    == ["2 2027-03-06 2027-03-20 14"]
}

test "a proposal that breaks a rule is refused" {
  expect Plan.checked(sample(), [0, 0, 1]) is none     // A mailbox is left behind.
  expect Plan.checked(sample(), [0, 0, 1, 2]) is none  // There's no such weekend.
  expect Plan.checked(sample(), [0, 0, 0, 1]) is none  // Too many bytes.
  expect Plan.checked(sample(), [1, 1, 1, 1]) is none  // Too many tickets.
  expect Plan.checked(sample(), [0, 1, 1, 0]) is none  // An essential link is split.
}

test "a proposal is refused if it moves a mailbox again, or puts one with those that have moved" {
  migration = samples.replan(sample(), sample().calendar.open, [:new, :new, :moved(day(0)), :new])
  expect Plan.checked(migration, [1, 1, 0, 1]) is not none
  expect Plan.checked(migration, [1, 1, 0, 0]) is none

  roomy = samples.replan(sample(), [weekend(2, 99, 9)], [:new, :new, :moved(day(0)), :new])
  expect Plan.checked(roomy, [1, 1, 1, 1]) is none
}

test "a proposal is refused if it has a pinned mailbox on another weekend" {
  expect Plan.checked(samples.pinned(sample(), [(2, 2)]), [0, 0, 1, 0]) is not none
  expect Plan.checked(samples.pinned(sample(), [(2, each(0, 1, 3))]), [0, 0, 1, 0]) is none
}

test "a mailbox that has moved keeps its date, whatever its pin" {
  first = samples.pinned(sample(), [(2, each(0, 1, 2))])
  migration = samples.replan(first, [weekend(2, 99, 9)], [:new, :new, :moved(day(0)), :new])
  expect Plan.checked(migration, [1, 1, 0, 1]) is not none
  expect Plan.checked(migration, [1, 1, 1, 1]) is none
}
