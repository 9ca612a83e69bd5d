// What broken links and changed dates cost. Lower is better, and each field only settles a tie in
// those before it, so no number of unused links outweighs one that's used.
import ./links { Link, UsesPerWeek }

// `uses` are the lost uses, in hundredths, with those that the changed dates count as.
// `unused_weeks` adds up the weeks that each link with no uses is broken.
pub data Cost { uses: Int = 0, changed_dates: Int = 0, unused_weeks: Int = 0 }

Cost is Ordered

pub fn Cost.of_a_week_without(link: Link) -> Cost {
  Cost { uses: link.uses.units, unused_weeks: if link.uses == 0 { 1 } else { 0 } }
}

const uses_per_changed_date: UsesPerWeek = 10

pub fn Cost.of_changed_dates(count: Int) -> Cost {
  Cost { uses: count * uses_per_changed_date.units, changed_dates: count }
}

pub fn Cost.plus(self, other: Cost) -> Cost {
  Cost {
    uses: @uses + other.uses,
    changed_dates: @changed_dates + other.changed_dates,
    unused_weeks: @unused_weeks + other.unused_weeks,
  }
}

pub fn Cost.minus(self, other: Cost) -> Cost {
  Cost {
    uses: @uses - other.uses,
    changed_dates: @changed_dates - other.changed_dates,
    unused_weeks: @unused_weeks - other.unused_weeks,
  }
}

pub fn Cost.times(self, factor: Int) -> Cost {
  Cost {
    uses: @uses * factor,
    changed_dates: @changed_dates * factor,
    unused_weeks: @unused_weeks * factor,
  }
}

// One number, for guessing what to try first. It mustn't decide which of two placements is better.
pub fn Cost.rough(self) -> Int { @uses + @unused_weeks }
