// Records what becomes of each instruction. None of this runs except during a trace, and
// trace.stet puts its events into words.
part of pipeline

// Runs it, and passes on each instruction as it retires or is canceled.
pub fn Pipeline.run_with_trace<E>(edit self, observe: fn(Event) fails E) {
  proved require @is_sound() and @is_empty()
  claim if succeeds { is_result(@program, @limit, @state) }

  @is_tracing = true
  while not @is_done() {
    invariant @is_sound()

    @step()
    for event in @events { observe(event) }
    @events.clear()
  }

  prove stops_after(@program, @limit, @retired)
}

fn Pipeline.record(edit self, slot: Slot, take fate: Fate) {
  proved require @is_from_code(slot)

  Entry { pc, fetched, .. } = @entries[slot]
  @events.push(Event { number: @number_of(slot), pc, fetched, cycle: @cycle, fate })
}

fn Pipeline.record_origins(edit self, load: Slot) {
  @origins[load] = @unit.supplier_of_each_byte(@window, load).map(supplier => {
    if supplier is some(store) { Origin.store(@number_of(store)) } else { Origin.memory }
  })
}

fn Pipeline.effect_of(self, slot: Slot) -> Effect {
  (span, value) = (@unit.accesses.spans[slot], @unit.accesses.values[slot])
  match @entries[slot].instruction.opcode.form {
    :load => {
      origins = @origins.get(slot) else panic("a load reads before it retires")
      :loaded(span, value, origins, @unit.waits_of(slot))
    }
    :store => :stored(span, value)
    :move | :arithmetic | :branch | :jump | :halt => :other
  }
}
