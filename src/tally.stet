// What a run cost, and which instructions were responsible.
import ./count
import ./isa { Pc }
import ./policy { Pair, Wait }

// How often something happened, and how many cycles or instructions that came to.
pub data Cost { times: Size = 0, total: Size = 0 }

pub fn Cost.add(edit self, amount: Size) {
  @times = count.plus(@times, 1)
  @total = count.plus(@total, amount)
}

pub data PairCosts {
  collisions: Cost = Cost {},      // in instructions canceled
  needed_waits: Cost = Cost {},    // in cycles
  needless_waits: Cost = Cost {},  // in cycles
}

pub data Tally {
  pairs: Map<Pair, PairCosts> = Map(),
  mispredictions: Cost = Cost {},  // in instructions canceled
  canceled_stores: Size = 0,
}

// Whether every pair is in a program of this size.
pub spec fn Tally.is_about(self, code_size: Int) -> Bool {
  every pair, _ in @pairs { pair.load < code_size and pair.store < code_size }
}

// Returns the loads that have had a needless wait or a collision.
pub fn Tally.charged_loads(self) -> Set<Pc> {
  claim every load: Pc {
    result.has(load) == any pair, costs in @pairs {
      pair.load == load and costs.needless_waits.times + costs.collisions.times > 0
    }
  }

  var loads = Set<Pc>()
  for pair, costs in @pairs {
    if costs.needless_waits.times > 0 or costs.collisions.times > 0 { loads.add(pair.load) }
  }

  loads
}

pub fn Tally.add_collision(edit self, pair: Pair, canceled: Size) {
  @pairs.get_or_insert(pair, PairCosts {}).collisions.add(canceled)
}

pub fn Tally.add_wait(edit self, wait: Wait) {
  edit costs = @pairs.get_or_insert(wait.pair, PairCosts {})
  if wait.is_needed {
    costs.needed_waits.add(wait.cycles)
  } else {
    costs.needless_waits.add(wait.cycles)
  }
}
