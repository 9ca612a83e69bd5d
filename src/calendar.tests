import ./samples

fn weekends_in(rows: Str) -> List<Weekend> { parse_weekends("from,to,transfer,help_desk\n{rows}") }

// The days of the month whose weekends are open in March 2027, when Saturdays are 6, 13, 20 and 27.
fn open_in_march(blackout_rows: Str) -> List<Int> {
  blackouts = parse_blackouts("from,to\n{blackout_rows}")
  Calendar(weekends_in("2027-03-01,2027-03-31,1B,1"), blackouts).open
    .map(weekend => Int(weekend.saturday.day))
}

test "rows may come in any order, and each has its own limits" {
  weekends = weekends_in("2027-03-20,,2TB,90\n2027-03-06,2027-03-13,1GB,10")
  expect weekends.map(each => "{each.saturday} {each.limit.bytes} {each.limit.tickets}")
    == ["2027-03-06 1000000000 10", "2027-03-13 1000000000 10", "2027-03-20 2000000000000 90"]
}

test "a blackout on either day closes a weekend, and one on weekdays doesn't" {
  expect open_in_march("") == [6, 13, 20, 27]
  expect open_in_march("2027-03-13,") == [6, 20, 27]
  expect open_in_march("2027-03-14,") == [6, 20, 27]
  expect open_in_march("2027-03-15,2027-03-19") == [6, 13, 20, 27]
  expect open_in_march("2027-03-27,9999-12-31\n2027-03-07,2027-03-13") == [20]
}

test "every weekend up to the last move is closed, whether or not that was on offer" {
  moved = [samples.day(-14), samples.day(7)]
  calendar = Calendar(weekends_in("2027-03-01,2027-03-31,1B,1"), [], moved)
  expect calendar.open.map(weekend => Int(weekend.saturday.day)) == [20, 27]
  expect calendar.saturdays.map(saturday => Int(saturday.day)) == [20, 13, 20, 27]
  expect [0, 7, 14, 28].map(day => calendar.slot_on(samples.day(day))) == [none, 1, 2, none]
}

expect weekends_in("9999-12-20,9999-12-31,1B,1").size == 1

expect weekends_in("2027-03-07,2027-03-12,1B,1") fails sheet.Mistake {
  line: 2,
  message: "these dates don't include a Saturday",
}

expect weekends_in("2027-03-01,2027-03-31,1B,1\n2027-03-13,,2B,2") fails sheet.Mistake {
  line: 3,
  message: "the weekend of 2027-03-13 is already on line 2",
}

expect weekends_in("2027-03-13,2027-03-06,1B,1") fails sheet.Mistake {
  line: 2,
  message: "to is before from",
}

expect parse_blackouts("from\n2027-02-29") fails sheet.Mistake { line: 2, .. }

expect parse_blackouts("from,reason\n2027-03-06,\"a\nWave 9\"") fails sheet.Mistake {
  line: 2,
  message: "reason has a line break or another control character",
}
