// What the learning policy knows: which loads have collided with which stores.
import ./count
import ./isa { Pc }
import ./policy { Pair, Wait }

// A number of needless waits in a row.
pub type Patience = Int where it >= 1

pub type LearnedPairs {
  patience: Patience,
  patience_left: Map<Pair, Patience> = Map(),

  // How many pairs each load is in. Most are in none, and need no lookup.
  pair_counts: List<Size>,
}

pub fn LearnedPairs.new(code_size: Size, patience: Patience) -> LearnedPairs {
  LearnedPairs { patience, pair_counts: List.filled(code_size, 0) }
}

pub spec fn LearnedPairs.code_size(self) -> Int { @pair_counts.size }

pub fn LearnedPairs.has_any(self, load: Pc) -> Bool { @pair_counts[load] > 0 }

pub fn LearnedPairs.has(self, pair: Pair) -> Bool { @patience_left.has(pair) }

pub fn LearnedPairs.note_collision(edit self, pair: Pair) {
  if not @has(pair) {
    @pair_counts[pair.load] = count.plus(@pair_counts[pair.load], 1)
  }

  @patience_left[pair] = @patience
}

// A pair that has stopped colliding is forgotten, or one collision would slow its load for good.
pub fn LearnedPairs.note_wait(edit self, wait: Wait) {
  if not @has_any(wait.pair.load) { return }
  edit left = @patience_left.get(wait.pair) else return
  if wait.is_needed {
    left = @patience
  } else if left > 1 {
    left -= 1
  } else {
    _ = @patience_left.swap_remove(wait.pair)
    @pair_counts[wait.pair.load] -= 1
  }
}
