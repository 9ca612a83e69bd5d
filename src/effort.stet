// How long a search goes on. It makes attempts, each from scratch, and then refines the best one.
import ./network { Network }

// A budget is the number of rounds times the size of the network. The usual one takes seconds.
pub const usual_budget = 2_000_000

// A replan starts close to its best plan, so it stops after this many rounds that gain nothing.
const attempt_patience_in_replan = 16
const refinement_patience_in_replan = 128

// `attempts` and `attempt_patience` only apply once there's a placement. Until then, the attempts
// go on for all the `rounds`. `reworks` says whether each refinement also reworks the weekends.
pub type Effort {
  pub readonly rounds: Int,
  pub readonly reworks: Bool,
  attempts: Int,
  attempt_patience: Int?,
  refinement_patience: Int?,
}

pub fn Effort.new(network: Network, weekend_count: Size, budget: Int) -> Effort {
  // A tiny network needs few rounds, and a large one can afford few.
  size = network.size() + network.ties.sum(ties => ties.size) + weekend_count
  rounds = max(min(size, budget / size), 4)

  // Reworking brings nodes to their dates and their pins. Making half of the attempts pays for it.
  has_dates = network.has_announced_dates()
  reworks = has_dates or network.has_tethers()
  Effort {
    rounds,
    reworks,
    attempts: if reworks { rounds / 2 } else { rounds },
    attempt_patience: if has_dates { attempt_patience_in_replan } else { none },
    refinement_patience: if has_dates { refinement_patience_in_replan } else { none },
  }
}

// `last_gain` is the latest round that found something better.
pub fn Effort.has_attempted_enough(self, round: Int, last_gain: Int) -> Bool {
  round >= @attempts or has_run_out(@attempt_patience, round, last_gain)
}

pub fn Effort.has_refined_enough(self, round: Int, last_gain: Int) -> Bool {
  has_run_out(@refinement_patience, round, last_gain)
}

fn has_run_out(patience: Int?, round: Int, last_gain: Int) -> Bool {
  patience is some(most) and round - last_gain > most
}
