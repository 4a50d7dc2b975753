// Keeps the pipeline's foresight up to date, by finding the operands that each new instruction
// would have in order. None of this runs unless some load is ideal.
part of pipeline

// Works out what an instruction that has just been fetched would do in order.
fn Pipeline.foresee(edit self, slot: Slot) {
  instruction = @entries[slot].instruction
  (left, right) = (@foreseen(instruction.left, slot), @foreseen(instruction.right, slot))
  stores = @unit.stores() & @window.older_than(slot)
  @foresight.run(@window, slot, instruction, left, right, stores, @state.memory)
}

// Returns what a register would hold if the instructions before this one ran in order.
fn Pipeline.foreseen(self, register: Register, slot: Slot) -> u64 {
  writers = @writers[register] & @window.older_than(slot)
  if writers == 0 {
    @state.registers[register]
  } else {
    @foresight.results[@window.newest(writers)]
  }
}
