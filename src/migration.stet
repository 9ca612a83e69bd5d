// Everything that the IT team supplies.
import time { Date }
import ./calendar { Calendar, Slot }
import ./links { Link }
import ./load { Load, amount_at }
import ./mailboxes { Mailbox }

// A row of the earlier plan for a mailbox that's no longer listed.
pub data Dropped { name: Text, saturday: Date }

// `is_replan` says whether there's an earlier plan, even one with no rows.
pub data Migration {
  mailboxes: List<Mailbox>,
  links: List<Link>,
  calendar: Calendar,
  is_replan: Bool = false,
  dropped: List<Dropped> = [],
}
  where every link in links { link.user < mailboxes.size and link.owner < mailboxes.size },
    every mailbox in mailboxes {
      if mailbox.status is :moved(saturday) { calendar.saturdays[..calendar.past].has(saturday) }
    }

pub fn Migration.with_only_essential_links(self) -> Migration {
  Migration { ..self, links: @links.filter(link => link.is_essential) }
}

// The mailboxes that have moved keep their dates.
pub fn Migration.without_announced_dates(self) -> Migration {
  mailboxes = @mailboxes.map(mailbox => if mailbox.is_announced() {
    Mailbox { ..mailbox, status: :new }
  } else {
    mailbox
  })

  Migration { ..self, mailboxes }
}

pub fn Migration.has_announced_dates(self) -> Bool {
  @mailboxes.any(mailbox => mailbox.is_announced())
}

// Whether any announced date could be kept.
pub fn Migration.has_dates_on_offer(self) -> Bool {
  @earlier_slots()
    .any(earlier => earlier is some(slot) and @calendar.weekend_of_slot(slot) is not none)
}

// The positions of the mailboxes that haven't moved.
pub fn Migration.left_to_move(self) -> List<Size> {
  everyone: List<Size> = List.filled_by(@mailboxes.size, at => at)
  everyone.filter(at => not @mailboxes[at].has_moved())
}

// For each mailbox, the slot of its earlier date, if the calendar has that.
pub fn Migration.earlier_slots(self) -> List<Slot?> {
  @mailboxes.map(mailbox => @calendar.slot_on(try mailbox.earlier_date()))
}

// For each mailbox that's left to move, the weekend that it's pinned to, if that's open.
pub fn Migration.open_pins(self) -> List<Size?> {
  claim result.size == @mailboxes.size
  claim every position, pin in result {
    if pin is some(at) {
      at < @calendar.open.size
        and @mailboxes[position].status is not :moved(_)
        and @mailboxes[position].pin == @calendar.open[at].saturday
    }
  }

  @mailboxes.map(mailbox => @calendar.weekend_on(try mailbox.pin_left()))
}

// The mailboxes that are left to move, and are pinned to a weekend that isn't open.
pub fn Migration.closed_pins(self) -> List<Mailbox> {
  claim every mailbox in result { @mailboxes.has(mailbox) }
  claim every mailbox in @mailboxes {
    result.has(mailbox)
      == (mailbox.status is not :moved(_)
        and mailbox.pin is not none
        and every weekend in @calendar.open { mailbox.pin != weekend.saturday })
  }

  @mailboxes.filter(
    mailbox => mailbox.pin_left() is some(pin) and @calendar.weekend_on(pin) is none
  )
}

pub fn Migration.has_both_ends_moved(self, link: Link) -> Bool {
  @mailboxes[link.user].has_moved() and @mailboxes[link.owner].has_moved()
}

pub fn Migration.has_one_end_moved(self, link: Link) -> Bool {
  @mailboxes[link.user].has_moved() != @mailboxes[link.owner].has_moved()
}

// The essential links that a finished move has already split.
pub fn Migration.stranded_links(self) -> List<Link> {
  claim every link in result { @links.has(link) }
  claim every link in @links {
    result.has(link)
      == (link.is_essential
        and (@mailboxes[link.user].status is :moved(_))
          != (@mailboxes[link.owner].status is :moved(_)))
  }

  @links.filter(link => link.is_essential and @has_one_end_moved(link))
}

pub spec fn Migration.loads(self) -> List<Load> { @mailboxes.map(mailbox => mailbox.load) }

pub spec fn Migration.loads_left(self) -> List<Load> {
  @mailboxes.map(mailbox => mailbox.load_left())
}

// Rules 1 to 4, 13 and 16, for a slot for each mailbox.
pub spec fn Migration.allows(self, slot_of: [Slot]) -> Bool {
  slot_of.size == @mailboxes.size
    and every position, mailbox in @mailboxes { @calendar.admits(mailbox, slot_of[position]) }
    and every at, weekend in @calendar.open {
      amount_at(@loads(), slot_of, @calendar.past + at, :bytes) <= weekend.limit.bytes
        and amount_at(@loads(), slot_of, @calendar.past + at, :tickets) <= weekend.limit.tickets
    }
    and every link in @links {
      if link.is_essential and not @has_both_ends_moved(link) {
        slot_of[link.user] == slot_of[link.owner]
      }
    }
}

// Each mailbox has the date that it was announced for, or that it moved on. So none is new.
pub spec fn Migration.is_unchanged_by(self, slot_of: [Slot]) -> Bool {
  slot_of.size == @mailboxes.size and every position, mailbox in @mailboxes {
    @calendar.saturdays.get(slot_of[position]) is some(saturday)
      and (mailbox.status == :announced(saturday) or mailbox.status == :moved(saturday))
  }
}
