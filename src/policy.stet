// How boldly a load passes earlier stores whose addresses aren't known yet.
import ./isa { Pc }

pub type Policy = wait | never_wait

// A load and a store of the program, by their positions.
pub data Pair { load: Pc, store: Pc }
