import ./mailboxes { Status }
import ./samples { day, link, weekend }

// A chain of 100 mailboxes. Mailbox 0 has this status and this pin.
fn effort_for(status: Status, pin: Size?) -> Effort {
  weekends = [weekend(0, 999, 999)]
  first = samples.migration([1; 100], List.filled_by(99, at => link(at, at + 1, 1)), weekends)
  migration = samples.replan(first, weekends, [status] + List.filled(99, Status.new))
  pins: List<Size?> = List.filled_by(100, at => if at == 0 { pin } else { none })
  Effort(Network.of(migration).around(pins), weekends.size, usual_budget)
}

test "a first plan takes every round, whatever it gains" {
  effort = effort_for(:new, none)
  expect effort.rounds == 299 and not effort.reworks
  expect not effort.has_attempted_enough(298, 0) and not effort.has_refined_enough(298, 0)
}

test "a search with tethers makes half of the attempts, but doesn't stop early" {
  effort = effort_for(:new, 0)
  expect effort.rounds == 296 and effort.reworks
  expect not effort.has_attempted_enough(147, 0) and effort.has_attempted_enough(148, 147)
  expect not effort.has_refined_enough(295, 0)
}

test "a replan also stops once it gains nothing" {
  effort = effort_for(:announced(day(0)), none)
  expect effort.reworks and effort.has_attempted_enough(149, 148)
  expect not effort.has_attempted_enough(20, 4) and effort.has_attempted_enough(21, 4)
  expect not effort.has_refined_enough(132, 4) and effort.has_refined_enough(133, 4)
}
