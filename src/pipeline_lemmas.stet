// Why fetching, resolving, canceling and retiring keep the pipeline's rules.
part of pipeline

// Whether the window has one more instruction, in this slot.
spec fn differs_by_fetching(before: Pipeline, now: Pipeline, slot: Slot) -> Bool {
  now.window.head == before.window.head
    and now.window.size == before.window.size + 1
    and now.window.age_rank(slot) == before.window.size
    and now.entries == before.entries.with_item_at(slot, now.entries[slot])
    and now.program == before.program
    and now.retired == before.retired
}

proof fn fetching_follows_the_path(before: Pipeline, now: Pipeline, slot: Slot) {
  require differs_by_fetching(before, now, slot)
    and before.follows_path(before.window.size, before.fetch_pc)
  require now.entries[slot].pc == before.fetch_pc
    and now.is_from_code(slot)
    and now.pc_after(slot) == now.fetch_pc
  claim now.follows_path(now.window.size, now.fetch_pc)
}

proof fn fetching_keeps_operands(before: Pipeline, now: Pipeline, side: Side, slot: Slot) {
  spec was = before.operands(side)
  spec operands = now.operands(side)

  require differs_by_fetching(before, now, slot)
    and before.has_operands(side)
    and now.has_operand(side, slot)
  require now.finished == before.finished and now.state.registers == before.state.registers
  require every register in 0..register_count {
    now.writers[register] & ~only(slot) == before.writers[register] & ~only(slot)
  }

  require every other in 0..slot_count {
    if other != slot {
      operands.values[other] == was.values[other]
        and has(operands.missing, other) == has(was.missing, other)
    }
  }

  require every writer in 0..slot_count {
    every other in 0..slot_count {
      has(operands.readers[writer], other)
        == if other == slot {
          now.awaits(side, slot, writer)
        } else {
          has(was.readers[writer], other)
        }
    }
  }

  claim now.has_operands(side)

  prove every other in 0..slot_count {
    if before.is_in_window(other) { now.producer(side, other) == before.producer(side, other) }
  } by {
    newer_slots_are_ignored(
      now.window.head,
      before.writers[now.register(side, other)],
      now.writers[now.register(side, other)],
      other,
    )
  }

  prove every other in 0..slot_count { now.has_operand(side, other) }
}

// What resolving an instruction does to the window, and to the others that are due.
spec fn differs_by_resolving(before: Pipeline, now: Pipeline, slot: Slot) -> Bool {
  now.window.head == before.window.head
    and now.window.size
      == (if before.is_mispredicted(slot) {
        now.window.age_rank(slot) + 1
      } else {
        before.window.size
      })
    and every other in 0..slot_count {
      has(now.due(), other)
          == (has(before.due(), other) and other != slot and now.is_in_window(other))
        and if has(now.due(), other) { now.is_mispredicted(other) == before.is_mispredicted(other) }
    }
}

// An instruction after a mispredicted branch is either canceled, or has that branch still to come.
proof fn it_stays_on_the_wrong_path(before: Pipeline, now: Pipeline, resolved: Slot, slot: Slot) {
  require differs_by_resolving(before, now, resolved)
    and now.is_in_window(slot)
    and before.is_on_wrong_path(slot)
  claim now.is_on_wrong_path(slot)
}

proof fn it_stays_a_collision(
  before: Pipeline,
  now: Pipeline,
  resolved: Slot,
  load: Slot,
  store: Slot,
) {
  require differs_by_resolving(before, now, resolved)
    and (before.is_mispredicted(resolved) or now.keeps_suppliers(before))
  require before.is_collision(load, store)
    and has(before.due(), store)
    and has(before.due(), resolved)
  require not is_older(before.window.head, store, resolved)
  claim now.is_collision(load, store) and has(now.due(), store) == (store != resolved)
}

// An instruction's producers come before it, so none of them is canceled unless it is too.
proof fn canceling_keeps_operands(before: Pipeline, now: Pipeline, side: Side, canceled: Slots) {
  spec was = before.operands(side)
  spec operands = now.operands(side)

  require before.has_operands(side) and now.entries == before.entries and now.state == before.state
  require now.window.head == before.window.head and now.window.size <= before.window.size
  require every slot in 0..slot_count { now.is_in_window(slot) == not has(canceled, slot) }
  require now.finished == before.finished & ~canceled
  require operands.values == was.values and operands.missing == was.missing & ~canceled
  require every i in 0..register_count { now.writers[i] == before.writers[i] & ~canceled }
  require every i in 0..slot_count { operands.readers[i] == was.readers[i] & ~canceled }

  claim now.has_operands(side)

  prove every slot in 0..slot_count {
    if now.is_in_window(slot) { now.producer(side, slot) == before.producer(side, slot) }
  } by {
    newer_slots_are_ignored(
      now.window.head,
      before.writers[now.register(side, slot)],
      now.writers[now.register(side, slot)],
      slot,
    )
  }

  prove every slot in 0..slot_count { now.has_operand(side, slot) }
}

// The oldest instruction took its operands from the registers, and its bytes from memory. So it has
// done just what running the program in order does next.
proof fn the_oldest_runs_in_order(pipeline: Pipeline, slot: Slot) {
  require pipeline.is_sound() and slot == pipeline.window.head and has(pipeline.finished, slot)

  spec entry = pipeline.entries[slot]
  spec destination = entry.instruction.destination
  spec accesses = pipeline.unit.accesses
  spec then = after(pipeline.program, pipeline.retired + 1)
  claim pipeline.is_from_code(slot) and entry.pc == after(pipeline.program, pipeline.retired).pc
  claim if pipeline.form(slot) == :load {
    entry.value == pipeline.state.memory.read(
      entry.instruction.span(pipeline.state.registers[entry.instruction.right])
    )
  }

  claim then.pc == pipeline.pc_after(slot)
  claim then.state.registers
    == if destination == 0 {
      pipeline.state.registers
    } else {
      pipeline.state.registers.with_item_at(destination, entry.value)
    }

  claim then.state.memory
    == if pipeline.form(slot) == :store {
      pipeline.state.memory.written(accesses.spans[slot], accesses.values[slot])
    } else {
      pipeline.state.memory
    }

  claim if pipeline.form(slot) == :store {
    pipeline.unit.is_known(slot) and pipeline.unit.has_value(slot)
  }

  instruction = pipeline.entries[slot].instruction
  prove pipeline.is_in_window(slot)
    and pipeline.is_from_code(slot)
    and pipeline.has_operand(:left, slot)
    and pipeline.has_operand(:right, slot)
  prove pipeline.left.values[slot] == pipeline.state.registers[instruction.left]
  prove pipeline.right.values[slot] == pipeline.state.registers[instruction.right]
  prove pipeline.is_value_of(slot, pipeline.entries[slot].value)
  if pipeline.form(slot) == :load {
    oldest_load_reads_memory(pipeline.unit, pipeline.state.memory, slot)
  }
}

// Whether the oldest instruction, in this slot, has left the window.
spec fn differs_by_retiring(before: Pipeline, now: Pipeline, slot: Slot) -> Bool {
  slot == before.window.head
    and now.window.head == (slot + 1) % slot_count
    and now.window.size == before.window.size - 1
    and now.entries == before.entries
    and now.program == before.program
}

proof fn retiring_follows_the_path(before: Pipeline, now: Pipeline, slot: Slot) {
  require differs_by_retiring(before, now, slot)
    and before.follows_path(before.window.size, now.fetch_pc)
  require after(now.program, now.retired).pc == before.pc_after(slot)
  claim now.follows_path(now.window.size, now.fetch_pc)
}

// An operand that came from the oldest instruction is now in its register.
proof fn retiring_keeps_operands(before: Pipeline, now: Pipeline, side: Side, slot: Slot) {
  require differs_by_retiring(before, now, slot)
    and before.has_operands(side)
    and now.operands(side) == before.operands(side)
  require has(before.finished, slot) and now.finished == before.finished & ~only(slot)
  require every register in 0..register_count {
    (every other in 0..slot_count {
      has(now.writers[register], other) == (has(before.writers[register], other) and other != slot)
    })
      and now.state.registers[register]
        == if has(before.writers[register], slot) {
          before.entries[slot].value
        } else {
          before.state.registers[register]
        }
  }

  claim now.has_operands(side)

  prove every other in 0..slot_count {
    now.is_in_window(other) == (before.is_in_window(other) and other != slot)
  }

  prove every other in 0..slot_count {
    if other != slot {
      now.producer(side, other)
        == if before.producer(side, other) == slot { none } else { before.producer(side, other) }
    }
  } by {
    the_oldest_slot_leaves(
      slot,
      before.writers[now.register(side, other)],
      now.writers[now.register(side, other)],
      other,
    )
  }

  prove every other in 0..slot_count { now.has_operand(side, other) } by {
    prove before.has_operand(side, other)
  }
}
