// The weekends that mailboxes may move on, with their limits.
//
// They're numbered in two ways. A *slot* is a position among all the Saturdays that a plan can
// have, including those that mailboxes have already moved on. A number that's called a *weekend* is
// always a position among the open ones. Plans use slots, and the search and the pins use weekends.
import time { Date }
import ./load { Load }
import ./mailboxes { Mailbox }
import ./sheet

pub data Weekend { saturday: Date, limit: Load } where limit.bytes >= 0 and limit.tickets >= 0

// The first and the last day are both included.
pub data Period { first: Date, last: Date } where first <= last

pub data Blackout { period: Period, reason: Text = "" }

// A position in a Calendar's `saturdays`.
pub type Slot = Size

// `saturdays` are the dates that a plan can have. The first `past` of them are those that mailboxes
// have already moved on, and the rest are the open weekends'. `closed` weekends are blacked out.
pub type Calendar {
  pub readonly saturdays: List<Date>,
  pub readonly past: Size,
  pub readonly open: List<Weekend>,
  pub readonly closed: List<Weekend>,
  pub readonly blackouts: List<Blackout>,
}
  claim @saturdays.size == @past + @open.size
    and every at, weekend in @open { @saturdays[@past + at] == weekend.saturday }

  // No weekend is there twice, which would double its limits, and none is open before a past one.
  claim is_in_order(@saturdays)
  claim every weekend in @open {
    every blackout in @blackouts { not falls_on(blackout.period, weekend) }
  }

pub spec fn Calendar.limits(self) -> List<Load> { @open.map(weekend => weekend.limit) }

spec fn is_in_order(dates: [Date]) -> Bool {
  every later in 0..dates.size {
    every earlier in 0..later { dates[earlier].day_number() < dates[later].day_number() }
  }
}

spec fn includes(period: Period, day: Int) -> Bool {
  period.first.day_number() <= day <= period.last.day_number()
}

pub spec fn falls_on(period: Period, weekend: Weekend) -> Bool {
  includes(period, weekend.saturday.day_number())
    or includes(period, weekend.saturday.day_number() + 1)
}

// `moved` are the Saturdays that mailboxes have already moved on.
pub fn Calendar.new(
  offered: [Weekend],
  take blackouts: List<Blackout>,
  moved: [Date] = [],
) -> Calendar {
  // Only a blackout or a finished move closes a weekend, and no weekend is made up.
  claim result.blackouts == old blackouts
  claim result.past == moved.size and every at, date in moved { result.saturdays[at] == date }
  claim every weekend in result.open { offered.has(weekend) }
  claim every weekend in offered {
    result.open.has(weekend)
      or any blackout in old blackouts { falls_on(blackout.period, weekend) }
      or any date in moved { weekend.saturday.day_number() <= date.day_number() }
  }

  var saturdays = List<Date>(), open = List<Weekend>(), closed = List<Weekend>()
  for date in moved { push_later(edit saturdays, date) }
  for weekend in offered {
    if blackouts.any(blackout => blackout.closes(weekend)) {
      closed.push(weekend)
      continue
    }

    if moved.last() is some(last) and weekend.saturday.day_number() <= last.day_number() {
      continue
    }

    push_later(edit saturdays, weekend.saturday)
    open.push(weekend)
  }

  Calendar { saturdays, past: moved.size, open, closed, blackouts }
}

fn push_later(edit dates: List<Date>, date: Date) {
  if dates.last() is some(last) and last.day_number() >= date.day_number() {
    panic("the weekends are in order, and each is there once")
  }

  dates.push(date)
}

pub fn Calendar.slot_of_weekend(self, weekend: Size) -> Slot { @past + weekend }

// Returns none for a slot that's past.
pub fn Calendar.weekend_of_slot(self, slot: Slot) -> Size? { Size.of(slot - @past) }

pub fn Calendar.slot_on(self, date: Date) -> Slot? {
  claim every slot, saturday in @saturdays { (result == slot) == (saturday == date) }
  claim if result is some(slot) { slot < @saturdays.size }

  slot = @saturdays.partition_point(saturday => saturday.day_number() < date.day_number())
  if @saturdays.get(slot) == date { slot } else { none }
}

pub fn Calendar.weekend_on(self, date: Date) -> Size? {
  claim every at, weekend in @open { (result == at) == (weekend.saturday == date) }
  claim if result is some(at) { at < @open.size }

  @weekend_of_slot(try @slot_on(date))
}

// A slot that's past has no limit.
pub fn Calendar.limit_of_slot(self, slot: Slot) -> Load? { @open[try @weekend_of_slot(slot)].limit }

// Whether a mailbox can be in this slot, if room and links are no object.
pub fn Calendar.admits(self, mailbox: Mailbox, slot: Slot) -> Bool {
  claim if mailbox.status is not :moved(_) {
    result == any weekend in @open {
      @saturdays.get(slot) == weekend.saturday
        and (mailbox.pin is none or mailbox.pin == weekend.saturday)
    }
  }

  claim if mailbox.status is :moved(saturday) {
    result == (@saturdays[..@past].get(slot) == saturday)
  }

  slot < @saturdays.size
    and if mailbox.status is :moved(saturday) {
      slot < @past and @saturdays[slot] == saturday
    } else {
      slot >= @past and (mailbox.pin is none or mailbox.pin == @saturdays[slot])
    }
}

pub fn Calendar.has_room_for(self, load: Load) -> Bool {
  claim result == any weekend in @open {
    load.bytes <= weekend.limit.bytes and load.tickets <= weekend.limit.tickets
  }

  @open.any(weekend => load.fits(weekend.limit))
}

// How much of the load is more than these weekends offer between them.
pub fn shortfall(load: Load, weekends: [Weekend]) -> Load {
  claim if load.bytes >= 0 {
    result.bytes == max(load.bytes - weekends.sum(weekend => weekend.limit.bytes), 0)
  }

  claim if load.tickets >= 0 {
    result.tickets == max(load.tickets - weekends.sum(weekend => weekend.limit.tickets), 0)
  }

  var left = load
  for weekend in weekends { left = left.beyond(weekend.limit) }
  left
}

pub fn Blackout.closes(self, weekend: Weekend) -> Bool {
  claim result == falls_on(@period, weekend)

  time.days_between(weekend.saturday, @period.first) <= 1
    and time.days_between(weekend.saturday, @period.last) >= 0
}

// A row offers each weekend whose Saturday is in its period. Returns them in order of date.
pub fn parse_weekends(text: Str) -> List<Weekend> {
  columns = sheet.Columns { required: ["from", "transfer", "help_desk"], optional: ["to"] }
  var weekends = List<Weekend>(), line_by_saturday = Map<Date, Int>()
  for row in sheet.rows(text, columns) {
    period = parse_period(row)
    limit = Load { bytes: row.bytes("transfer"), tickets: row.count("help_desk") }
    saturdays = period.first.through(period.last).filter(date => date.weekday() == 6)
    if saturdays.is_empty() { fail row.mistake("these dates don't include a Saturday") }
    for saturday in saturdays {
      if line_by_saturday.get(saturday) is some(earlier) {
        fail row.mistake("the weekend of {saturday} is already on line {earlier}")
      }

      line_by_saturday[saturday] = row.line
      weekends.push(Weekend { saturday, limit })
    }
  }

  weekends.sorted_by(weekend => weekend.saturday)
}

pub fn parse_blackouts(text: Str) -> List<Blackout> {
  columns = sheet.Columns { required: ["from"], optional: ["to", "reason"] }
  sheet.rows(text, columns)
    .map(row => Blackout { period: parse_period(row), reason: row.label("reason") })
}

fn parse_period(row: sheet.Row) -> Period {
  first = row.date("from")
  last = if row.text("to").is_empty() { first } else { row.date("to") }
  if last < first { fail row.mistake("to is before from") }
  Period { first, last }
}
