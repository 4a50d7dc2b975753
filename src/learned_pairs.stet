// What the learning policy knows: which loads have collided with which stores.
import ./isa { Pc }
import ./policy { Pair, Wait }

// A number of needless waits in a row.
pub type Patience = Int where it >= 1

type Suspect { store: Pc, patience_left: Patience }

pub type LearnedPairs { patience: Patience, by_load: List<List<Suspect>> }

pub fn LearnedPairs.new(code_size: Size, patience: Patience) -> LearnedPairs {
  LearnedPairs { patience, by_load: List.filled_by(code_size, _ => List<Suspect>()) }
}

pub fn LearnedPairs.has_any(self, load: Pc) -> Bool { not @by_load[load].is_empty() }

pub fn LearnedPairs.has(self, pair: Pair) -> Bool { @position(pair) is not none }

fn LearnedPairs.position(self, pair: Pair) -> Int? {
  @by_load[pair.load].find_where(suspect => suspect.store == pair.store)
}

pub fn LearnedPairs.note_collision(edit self, pair: Pair) {
  suspect = Suspect { store: pair.store, patience_left: @patience }
  if @position(pair) is some(at) {
    @by_load[pair.load][at] = suspect
  } else {
    @by_load[pair.load].push(suspect)
  }
}

// A pair that has stopped colliding is forgotten, or one collision would slow its load for good.
pub fn LearnedPairs.note_wait(edit self, wait: Wait) {
  at = @position(wait.pair) else return
  edit suspects = @by_load[wait.pair.load]
  if wait.is_needed {
    suspects[at].patience_left = @patience
  } else if suspects[at].patience_left > 1 {
    suspects[at].patience_left -= 1
  } else {
    _ = suspects.swap_remove(at)
  }
}
