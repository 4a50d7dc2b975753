// What the instructions in flight would do if they ran one at a time, in the order fetched. No real
// processor knows this, and it's only used to tell an ideal load which stores to wait for.
//
// An instruction's outcome depends only on those before it, so it's worked out once, as it's
// fetched. That stays true when they retire, and if one of them is canceled then so is it.
import ./forwarding { Accesses }
import ./isa { Instruction }
import ./memory { Memory }
import ./window { Slot, Slots, Window, slot_count }

pub type Foresight {
  pub readonly results: [u64; slot_count] = [u64(0); slot_count],

  // For each load, the stores that give it a byte. One that has since retired is still here, and
  // its slot may have gone to an instruction after the load.
  pub readonly suppliers: [Slots; slot_count] = [u64(0); slot_count],
  writes: Accesses = Accesses.new(),
}

pub fn Foresight.new() -> Foresight { Foresight {} }

// Runs an instruction after the stores that are before it in the window. A branch does nothing,
// since what comes next is whatever is fetched.
pub fn Foresight.run(
  edit self,
  window: Window,
  slot: Slot,
  instruction: Instruction,
  left: u64,
  right: u64,
  stores: Slots,
  memory: Memory,
) {
  span = instruction.span(right)
  match instruction.opcode.form {
    :move | :arithmetic => @results[slot] = instruction.compute(left, right)
    :load => {
      found = @writes.forward(window, stores, span)
      @results[slot] = found.over(memory.read(span))
      @suppliers[slot] = found.suppliers
    }
    :store => {
      @writes.place(slot, span)
      @writes.values[slot] = left
    }
    :branch | :jump | :halt => {}
  }
}
