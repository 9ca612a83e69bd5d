// What holds mailboxes to a date, wherever the others that are left to move may go.
import ./cost { Cost }

// This many of the mailboxes were announced for the open weekend at this position.
pub data Announced { weekend: Size, count: Int }

// Links to mailboxes that are pinned to the open weekend at this position. Strength is what it
// costs for each week that they're broken.
pub data Tether { weekend: Size, strength: Cost }

// `pull` is what their links to moved mailboxes cost for each week that they wait. A date that's no
// longer on offer changes in every plan, so it isn't among the `announced`.
pub data Anchor {
  pull: Cost = Cost {},
  announced: List<Announced> = [],
  tethers: List<Tether> = [],
}

pub fn Anchor.add(edit self, other: Anchor) {
  @pull = @pull.plus(other.pull)
  for more in other.announced {
    if edit @announced.first_where(each => each.weekend == more.weekend) is some(same) {
      same.count += more.count
    } else {
      @announced.push(more)
    }
  }

  for tether in other.tethers { @add_tether(tether) }
}

pub fn Anchor.add_tether(edit self, more: Tether) {
  if edit @tethers.first_where(each => each.weekend == more.weekend) is some(same) {
    same.strength = same.strength.plus(more.strength)
  } else {
    @tethers.push(more)
  }
}

// The rough strength of all their links to moved and pinned mailboxes.
pub fn Anchor.rough_strength(self) -> Int {
  @pull.rough() + @tethers.sum(tether => tether.strength.rough())
}

// What it costs in changed dates if they all move on this weekend.
pub fn Anchor.changes_on(self, weekend: Size) -> Cost {
  Cost.of_changed_dates(@announced.sum(each => if each.weekend == weekend {
    0
  } else {
    each.count
  }))
}

pub fn Anchor.is_announced_for(self, weekend: Size) -> Bool {
  @announced.any(each => each.weekend == weekend)
}
