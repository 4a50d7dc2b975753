// One of the two register operands, for every instruction in flight: its value, or else which
// instruction's result it's waiting for.
import ./window { Slot, Slots, each_slot, has, only, remove_from_each, slot_count }

pub type Source = known(u64) | result_of(Slot)

pub type Operands {
  pub readonly values: [u64; slot_count] = [u64(0); slot_count],
  pub readonly missing: Slots = 0,

  // Who is waiting for each slot's result.
  pub readonly readers: [Slots; slot_count] = [u64(0); slot_count],
}

pub fn Operands.new() -> Operands { Operands {} }

pub inline fn Operands.connect(edit self, slot: Slot, source: Source) {
  claim @missing == if source is :known(_) { old @missing } else { old @missing | only(slot) }
  claim @values
    == if source is :known(value) { (old @values).with_item_at(slot, value) } else { old @values }
  claim every writer in 0..slot_count {
    every other in 0..slot_count {
      has(@readers[writer], other)
        == (has((old @readers)[writer], other) or (other == slot and source == :result_of(writer)))
    }
  }

  match source {
    :known(value) => @values[slot] = value
    :result_of(writer) => {
      @missing |= only(slot)
      @readers[writer] |= only(slot)
    }
  }
}

// Passes a result to the instructions that are waiting for it, and returns them.
pub inline fn Operands.deliver(edit self, writer: Slot, value: u64) -> Slots {
  claim result == old @readers[writer] and @missing == old @missing & ~result
  claim @readers == (old @readers).with_item_at(writer, 0)
  claim every slot in 0..slot_count {
    @values[slot] == if has(result, slot) { value } else { (old @values)[slot] }
  }

  readers = replace(edit @readers[writer], 0)
  for reader in each_slot(readers) {
    invariant every slot in 0..slot_count {
      if has(_rest.left, slot) {
        has(readers, slot)
      } else {
        @values[slot] == if has(readers, slot) { value } else { (old @values)[slot] }
      }
    }

    @values[reader] = value
  }

  @missing &= ~readers
  readers
}

pub fn Operands.cancel(edit self, slots: Slots) {
  @missing &= ~slots
  remove_from_each(edit @readers, slots)
}
