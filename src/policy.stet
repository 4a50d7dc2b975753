// How boldly a load passes earlier stores whose addresses aren't known yet.
import ./isa { Pc }

pub table Policy | label: Str {
  wait           | "wait"        // until every earlier store's address is known
  never_wait     | "never-wait"  // read at once, and be redone if that turns out wrong
  learn          | "learn"       // wait only for the stores that this load has collided with
}

// The most cycles for which a policy may hold a load.
pub type MaxWait = Int where 0 <= it <= 10_000

// A load and a store of the program, by their positions.
pub data Pair { load: Pc, store: Pc }

// A stretch of cycles for which a load was held back, and the store that it's blamed on. It's
// needed if the load would have collided by reading in any of those cycles, and needless if in
// none.
pub data Wait { pair: Pair, cycles: Size, is_needed: Bool }
