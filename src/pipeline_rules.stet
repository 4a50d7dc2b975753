// What the pipeline keeps true of the instructions in flight.
//
// None of it looks ahead to what the program will really do, so it holds on a wrong path too. Each
// instruction only has to agree with those before it. The oldest has nothing before it but the
// registers and memory, and that's why it's right when it retires.
part of pipeline

// This holds between the parts of a cycle.
pub spec fn Pipeline.is_sound(self) -> Bool { @is_consistent(0) and @has_right_loads() }

pub spec fn Pipeline.is_empty(self) -> Bool { @window.size == 0 }

// During a cycle, the stores that are due have their addresses before they're resolved.
spec fn Pipeline.is_consistent(self, addressed: Slots) -> Bool {
  @follows_path(@window.size, @fetch_pc) and @has_valid_slots(addressed)
}

spec fn Pipeline.has_valid_slots(self, addressed: Slots) -> Bool {
  @has_valid_stages()
    and @has_addressed(addressed)
    and @tracks_writers()
    and @has_operands(:left)
    and @has_operands(:right)
    and @has_results()
    and @has_store_values()
    and @has_origins()
}

spec fn Pipeline.is_in_window(self, slot: Slot) -> Bool { @window.age_rank(slot) < @window.size }

spec fn Pipeline.form(self, slot: Slot) -> Form { @entries[slot].instruction.opcode.form }

// The first `size` instructions are the program's. The oldest is the next in order, each other
// follows from the one before it as far as is known, and `then` would follow the last.
spec fn Pipeline.follows_path(self, size: Int, then: Int) -> Bool {
  opaque
  0 <= then <= @code.size
    and (if size == 0 { then } else { @entries[@window.head].pc }) == after(@program, @retired).pc
    and (every slot in 0..slot_count {
      if @window.age_rank(slot) < size { @is_from_code(slot) }
    })
    and (every slot in 0..slot_count {
      if @window.age_rank(slot) == size - 1 { @pc_after(slot) == then }
    })
    and every slot in 0..slot_count {
      every later in 0..slot_count {
        if @window.age_rank(slot) + 1 == @window.age_rank(later) < size {
          @pc_after(slot) == @entries[later].pc
        }
      }
    }
}

spec fn Pipeline.is_from_code(self, slot: Slot) -> Bool {
  Entry { pc, instruction, .. } = @entries[slot]
  pc < @code.size and instruction == @code[pc] and instruction.fits(@code.size)
}

spec fn Pipeline.pc_after(self, slot: Slot) -> Int {
  Entry { pc, instruction, is_taken, .. } = @entries[slot]
  match instruction.opcode.form {
    :halt => @code.size
    :jump => instruction.constant
    :branch if is_taken => instruction.constant
    :branch | :move | :arithmetic | :load | :store => pc + 1
  }
}

// An instruction is at one stage at a time. An empty slot is at none, so nothing more can happen to
// an instruction that has been canceled.
spec fn Pipeline.has_valid_stages(self) -> Bool {
  (every slot in 0..slot_count {
    @unit.is_store(slot) == (@is_in_window(slot) and @form(slot) == :store)
      and (if has(@unstarted, slot) { @is_in_window(slot) })
      and (if has(@finished, slot) { @has_started(slot) and not @unit.is_waiting(slot) })
      and (if @unit.is_waiting(slot) or @unit.has_read(slot) {
        @has_started(slot) and @form(slot) == :load
      })
      and (if @has_started(slot) {
        not has(@right.missing, slot) and (@form(slot) == :store or not has(@left.missing, slot))
      })
  })
    and (every slot in 0..slot_count {
      every day in 0..calendar_size {
        if has(@calendar[day], slot) {
          @has_started(slot) and not has(@finished, slot) and not @unit.is_waiting(slot)
        }
      }
    })
    and every slot in 0..slot_count {
      every day in 0..calendar_size {
        every other in 0..calendar_size {
          if has(@calendar[day], slot) and has(@calendar[other], slot) { day == other }
        }
      }
    }
}

spec fn Pipeline.has_started(self, slot: Slot) -> Bool {
  @is_in_window(slot) and not has(@unstarted, slot)
}

spec fn Pipeline.has_addressed(self, addressed: Slots) -> Bool {
  every slot in 0..slot_count {
    @unit.is_known(slot)
      == (@unit.is_store(slot) and (has(@finished, slot) or has(addressed, slot)))
  }
}

spec fn Pipeline.tracks_writers(self) -> Bool {
  every register in 0..register_count {
    every slot in 0..slot_count {
      has(@writers[register], slot)
        == (@is_in_window(slot)
          and register != 0
          and @entries[slot].instruction.destination == register)
    }
  }
}

spec type Side = left | right

spec fn Pipeline.operands(self, side: Side) -> Operands {
  if side == :left { @left } else { @right }
}

spec fn Pipeline.register(self, side: Side, slot: Slot) -> Register {
  if side == :left { @entries[slot].instruction.left } else { @entries[slot].instruction.right }
}

// Returns the newest instruction before this one that writes its operand, if any is in flight.
spec fn Pipeline.producer(self, side: Side, slot: Slot) -> Slot? {
  newest_before(@window.head, @writers[@register(side, slot)], slot)
}

spec fn Pipeline.awaits(self, side: Side, slot: Slot, writer: Slot) -> Bool {
  @is_in_window(slot) and @producer(side, slot) == writer and not has(@finished, writer)
}

// An operand is its producer's result once there is one, or the register if there's no producer.
spec fn Pipeline.has_operands(self, side: Side) -> Bool {
  opaque
  (every slot in 0..slot_count { @has_operand(side, slot) }) and every writer in 0..slot_count {
    every slot in 0..slot_count {
      has(@operands(side).readers[writer], slot) == @awaits(side, slot, writer)
    }
  }
}

spec fn Pipeline.has_operand(self, side: Side, slot: Slot) -> Bool {
  (is_missing, value) = (has(@operands(side).missing, slot), @operands(side).values[slot])
  if not @is_in_window(slot) { return not is_missing }
  writer = @producer(side, slot)
    else return not is_missing and value == @state.registers[@register(side, slot)]
  if has(@finished, writer) {
    not is_missing and value == @entries[writer].value
  } else {
    is_missing
  }
}

// Whatever an instruction has worked out so far follows from its operands.
spec fn Pipeline.has_results(self) -> Bool {
  every slot in 0..slot_count {
    (if has(@finished, slot) { @is_value_of(slot, @entries[slot].value) })
      and if @unit.is_known(slot) or @unit.is_waiting(slot) or @unit.has_read(slot) {
        @unit.accesses.spans[slot] == @entries[slot].instruction.span(@right.values[slot])
      }
  }
}

spec fn Pipeline.is_value_of(self, slot: Slot, value: u64) -> Bool {
  Entry { instruction, is_taken, .. } = @entries[slot]
  (left, right) = (@left.values[slot], @right.values[slot])
  match instruction.opcode.form {
    :move | :arithmetic => value == instruction.compute(left, right)
    :load => @unit.has_read(slot) and value == @unit.accesses.values[slot]
    :branch => is_taken == instruction.is_taken(left, right)
    :store | :jump | :halt => true
  }
}

spec fn Pipeline.has_store_values(self) -> Bool {
  every slot in 0..slot_count { @has_store_value(slot) }
}

spec fn Pipeline.has_store_value(self, slot: Slot) -> Bool {
  @unit.has_value(slot) == (@unit.is_store(slot) and not has(@left.missing, slot))
    and if @unit.has_value(slot) { @unit.accesses.values[slot] == @left.values[slot] }
}

spec fn Pipeline.can_start(self, slot: Slot) -> Bool {
  has(@unstarted, slot)
    and not has(@right.missing, slot)
    and (@unit.is_store(slot) or not has(@left.missing, slot))
}

// Whether an instruction has just been taken out of the calendar.
spec fn Pipeline.is_resolving(self, slot: Slot) -> Bool {
  @has_started(slot)
    and not has(@finished, slot)
    and not @unit.is_waiting(slot)
    and every day in 0..calendar_size { not has(@calendar[day], slot) }
}

// Whether a load has read, and one of these stores now gives it a byte.
spec fn Pipeline.is_too_early(self, load: Slot, stores: Slots) -> Bool {
  @unit.has_read(load) and any i in 0..@unit.accesses.spans[load].size {
    @unit.supplier(@window.head, load, i) is some(store) and has(stores, store)
  }
}

// Whether the store gives a byte to a load that has read, and no branch will cancel the load first.
spec fn Pipeline.is_collision(self, load: Slot, store: Slot) -> Bool {
  @unit.has_read(load)
    and @unit.supplies(@window.head, store, load)
    and @is_in_window(load)
    and is_older(@window.head, store, load)
    and every slot in 0..slot_count {
      if has(@due(), slot) and is_older(@window.head, slot, load) { not @is_mispredicted(slot) }
    }
}

spec fn Pipeline.is_right(self, load: Slot) -> Bool {
  @unit.has_right_value(@window.head, @state.memory, load)
}

spec fn Pipeline.has_right_loads(self) -> Bool {
  every load in 0..slot_count {
    if @unit.has_read(load) { @is_right(load) }
  }
}

// Whether every load that's wrong will be canceled in this cycle, by the collision or by a branch.
spec fn Pipeline.will_cancel_wrong_loads(self, collision: (Slot, Slot)?) -> Bool {
  some((load, store)) = collision else return every slot in 0..slot_count {
    if @unit.has_read(slot) { @is_right(slot) or @is_on_wrong_path(slot) }
  }

  if not has(@due(), store) { return @has_right_loads() }
  @is_collision(load, store) and every slot in 0..slot_count {
    if @unit.has_read(slot) and is_older(@window.head, slot, load) { @is_right(slot) }
  }
}

// Whether a mispredicted branch before this instruction is about to be resolved.
spec fn Pipeline.is_on_wrong_path(self, slot: Slot) -> Bool {
  any branch in 0..slot_count {
    has(@due(), branch) and @is_mispredicted(branch) and is_older(@window.head, branch, slot)
  }
}

// Whether a change has left each load that has read as right as it was.
spec fn Pipeline.keeps_loads(self, before: Pipeline) -> Bool {
  every load in 0..slot_count {
    if @unit.has_read(load) {
      before.unit.has_read(load) and (@is_right(load) or not before.is_right(load))
    }
  }
}

// Whether a change has left each load that has read with the same stores giving it bytes.
spec fn Pipeline.keeps_suppliers(self, before: Pipeline) -> Bool {
  every load in 0..slot_count {
    if before.unit.has_read(load) {
      @unit.has_read(load)
        and @unit.accesses.spans[load] == before.unit.accesses.spans[load]
        and every i in 0..8 {
          @unit.supplier(@window.head, load, i) == before.unit.supplier(@window.head, load, i)
        }
    }
  }
}

// Whether the policy holds no load in this cycle whose time has run out.
spec fn Pipeline.heeds_the_timer(self, cycle: Int) -> Bool {
  max_wait = @design.max_wait else return true
  every load in 0..slot_count {
    if @unit.is_held(load) { not @unit.is_overdue(load, cycle, max_wait) }
  }
}

spec fn Pipeline.has_origins(self) -> Bool {
  every load in 0..slot_count {
    if @is_tracing and @unit.has_read(load) { @origins.has(load) }
  }
}
