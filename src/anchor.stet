// What holds mailboxes to a date, wherever the others that are left to move may go.
import ./cost { Cost }

// `pull` is what their links to moved mailboxes cost for each week that they wait.
pub data Anchor { pull: Cost = Cost {} }

pub fn Anchor.add(edit self, other: Anchor) { @pull = @pull.plus(other.pull) }
