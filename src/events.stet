// What became of each instruction, for a trace.
import ./isa { Pc }
import ./memory { Span }
import ./policy { Wait }

// An instruction's number is how many come before it in the run. One that's fetched after a
// cancellation reuses the number of the one that it replaces.
pub type Number = Size

pub type Origin = memory | store(Number)

pub type Effect =
  | other
  | loaded(span: Span, value: u64, origins: List<Origin>, waits: List<Wait>)
  | stored(span: Span, value: u64)

pub type Cause = misprediction(branch: Number) | collision(load: Number, store: Number)
pub type Fate = retired(Effect) | canceled(Cause)

// An instruction leaving the window in `cycle`.
pub data Event { number: Number, pc: Pc, fetched: Size, cycle: Size, fate: Fate }
