// Guesses which way each branch will go, from a two-bit counter of its own.
import ./isa { Instruction, Pc }

// The upper two values mean that the branch will be taken.
type Counter = u8 where it <= 3

pub type BranchPredictor { counters: List<Counter> }

// At first, a branch that goes backward is expected to be taken, since it probably closes a loop.
pub fn BranchPredictor.new(code: [Instruction]) -> BranchPredictor {
  BranchPredictor {
    counters: List.filled_by(code.size, pc => if code[pc].constant <= pc { 2 } else { 1 }),
  }
}

pub spec fn BranchPredictor.code_size(self) -> Int { @counters.size }

pub fn BranchPredictor.expects_taken(self, pc: Pc) -> Bool { @counters[pc] >= 2 }

pub fn BranchPredictor.train(edit self, pc: Pc, was_taken: Bool) {
  edit counter = @counters[pc]
  if was_taken and counter < 3 { counter += 1 }
  if not was_taken and counter > 0 { counter -= 1 }
}
