// The weekends that mailboxes may move on, with their limits.
import time { Date }
import ./load { Load }
import ./sheet

pub data Weekend { saturday: Date, limit: Load } where limit.bytes >= 0 and limit.tickets >= 0

// The first and the last day are both included.
pub data Period { first: Date, last: Date } where first <= last

pub data Blackout { period: Period, reason: Text = "" }

pub type Calendar {
  pub readonly open: List<Weekend>,
  pub readonly closed: List<Weekend>,
  pub readonly blackouts: List<Blackout>,
}
  // No weekend is there twice, which would double its limits.
  claim is_in_order(@open)
  claim every weekend in @open {
    every blackout in @blackouts { not falls_on(blackout.period, weekend) }
  }

pub spec fn Calendar.limits(self) -> List<Load> { @open.map(weekend => weekend.limit) }

spec fn is_in_order(weekends: [Weekend]) -> Bool {
  every later in 0..weekends.size {
    every earlier in 0..later {
      weekends[earlier].saturday.day_number() < weekends[later].saturday.day_number()
    }
  }
}

spec fn includes(period: Period, day: Int) -> Bool {
  period.first.day_number() <= day <= period.last.day_number()
}

pub spec fn falls_on(period: Period, weekend: Weekend) -> Bool {
  includes(period, weekend.saturday.day_number())
    or includes(period, weekend.saturday.day_number() + 1)
}

pub fn Calendar.new(offered: [Weekend], take blackouts: List<Blackout>) -> Calendar {
  // Only a blackout closes a weekend, and no weekend is made up.
  claim result.blackouts == old blackouts
  claim every weekend in result.open { offered.has(weekend) }
  claim every weekend in offered {
    result.open.has(weekend) or any blackout in old blackouts { falls_on(blackout.period, weekend) }
  }

  var open = List<Weekend>(), closed = List<Weekend>()
  for weekend in offered {
    if blackouts.any(blackout => blackout.closes(weekend)) {
      closed.push(weekend)
      continue
    }

    if open.last() is some(last) and last.saturday.day_number() >= weekend.saturday.day_number() {
      panic("the offered weekends are in order, and each is there once")
    }

    open.push(weekend)
  }

  Calendar { open, closed, blackouts }
}

pub fn Calendar.has_room_for(self, load: Load) -> Bool {
  claim result == any weekend in @open {
    load.bytes <= weekend.limit.bytes and load.tickets <= weekend.limit.tickets
  }

  @open.any(weekend => load.fits(weekend.limit))
}

// How much of the load is more than these weekends offer between them.
pub fn shortfall(load: Load, weekends: [Weekend]) -> Load {
  claim if load.bytes >= 0 {
    result.bytes == max(load.bytes - weekends.sum(weekend => weekend.limit.bytes), 0)
  }

  claim if load.tickets >= 0 {
    result.tickets == max(load.tickets - weekends.sum(weekend => weekend.limit.tickets), 0)
  }

  var left = load
  for weekend in weekends { left = left.beyond(weekend.limit) }
  left
}

pub fn Blackout.closes(self, weekend: Weekend) -> Bool {
  claim result == falls_on(@period, weekend)

  time.days_between(weekend.saturday, @period.first) <= 1
    and time.days_between(weekend.saturday, @period.last) >= 0
}

// A row offers each weekend whose Saturday is in its period. Returns them in order of date.
pub fn parse_weekends(text: Str) -> List<Weekend> {
  columns = sheet.Columns { required: ["from", "transfer", "help_desk"], optional: ["to"] }
  var weekends = List<Weekend>(), line_by_saturday = Map<Date, Int>()
  for row in sheet.rows(text, columns) {
    period = parse_period(row)
    limit = Load { bytes: row.bytes("transfer"), tickets: row.count("help_desk") }
    saturdays = period.first.through(period.last).filter(date => date.weekday() == 6)
    if saturdays.is_empty() { fail row.mistake("these dates don't include a Saturday") }
    for saturday in saturdays {
      if line_by_saturday.get(saturday) is some(earlier) {
        fail row.mistake("the weekend of {saturday} is already on line {earlier}")
      }

      line_by_saturday[saturday] = row.line
      weekends.push(Weekend { saturday, limit })
    }
  }

  weekends.sorted_by(weekend => weekend.saturday)
}

pub fn parse_blackouts(text: Str) -> List<Blackout> {
  columns = sheet.Columns { required: ["from"], optional: ["to", "reason"] }
  sheet.rows(text, columns)
    .map(row => Blackout { period: parse_period(row), reason: row.label("reason") })
}

fn parse_period(row: sheet.Row) -> Period {
  first = row.date("from")
  last = if row.text("to").is_empty() { first } else { row.date("to") }
  if last < first { fail row.mistake("to is before from") }
  Period { first, last }
}
