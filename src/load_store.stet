// The loads and stores that are in flight. It decides when a load may read, and what it gets.
part load_store_rules

import ./forwarding { Accesses, Forwarded, newest_writer, overlap, overlap_outside }
import ./isa { Pc }
import ./learned_pairs { LearnedPairs }
import ./memory { Memory, Span, lane, same_lanes_are_equal }
import ./policy { MaxWait, Pair, Policy, Wait }
import ./window { Slot, Slots, Window, each_slot, has, is_older, only, slot_count, slots_where }

// How long a load was held for unknown addresses. It needed the wait until the last store that
// gives it bytes was known, and not after that.
type Hold {
  since: Size = 0,
  needed_until: Size = 0,
  until: Size = 0,
  last_supplier: Pc = 0,
  last_blocker: Pc = 0,
  is_ideal: Bool = false,  // then it isn't the policy that holds it, so it never gives up
}

// A load has two waits if it was still held after its last supplier was known.
inline fn Hold.each_wait(self, load: Pc, visit: fn(Wait)) {
  if @needed_until > @since {
    pair = Pair { load, store: @last_supplier }
    visit(Wait { pair, cycles: @needed_until - @since, is_needed: true })
  }

  if @until > @needed_until {
    pair = Pair { load, store: @last_blocker }
    visit(Wait { pair, cycles: @until - @needed_until, is_needed: false })
  }
}

pub type LoadStoreUnit {
  policy: Policy,
  learned: LearnedPairs,
  pub readonly accesses: Accesses = Accesses.new(),
  pcs: [Pc; slot_count] = [0; slot_count],

  // The stores, by whether their address is known yet. Either kind may still lack its value.
  unknown_stores: Slots = 0,
  known_stores: Slots = 0,
  stores_with_value: Slots = 0,

  // A load whose address is known is in exactly one of these, except that one whose wait is ending
  // is both held and ready until the loads read. So every store of that cycle counts for its wait.
  held_loads: Slots = 0,     // waiting for the addresses of its `blockers`
  starved_loads: Slots = 0,  // waiting for the value of a store that gives it bytes
  ready_loads: Slots = 0,
  read_loads: Slots = 0,

  blockers: [Slots; slot_count] = [u64(0); slot_count],
  holds: [Hold; slot_count] = [Hold {}; slot_count],
}
  claim every slot in 0..slot_count {
    Int(has(@unknown_stores, slot))
        + Int(has(@known_stores, slot))
        + Int(has(@held_loads | @ready_loads, slot))
        + Int(has(@starved_loads, slot))
        + Int(has(@read_loads, slot))
      <= 1
  }
  claim every slot in 0..slot_count {
    max(@pcs[slot], max(@holds[slot].last_supplier, @holds[slot].last_blocker))
      < max(@learned.code_size(), 1)
  }

  // So a load that gives up always has a store to blame.
  claim every slot in 0..slot_count {
    if has(@held_loads, slot) and not has(@ready_loads, slot) { @blockers[slot] != 0 }
  }

pub fn LoadStoreUnit.new(policy: Policy, take learned: LearnedPairs) -> LoadStoreUnit {
  LoadStoreUnit { policy, learned }
}

pub fn LoadStoreUnit.stores(self) -> Slots { @unknown_stores | @known_stores }

pub fn LoadStoreUnit.has_read(self, load: Slot) -> Bool { has(@read_loads, load) }

pub fn LoadStoreUnit.add_load(edit self, load: Slot, pc: Pc) {
  proved require pc < @code_size()

  @pcs[load] = pc
}

pub fn LoadStoreUnit.add_store(edit self, store: Slot, pc: Pc) {
  proved require @is_free(store) and pc < @code_size()

  @pcs[store] = pc
  @unknown_stores |= only(store)
}

pub fn LoadStoreUnit.set_store_value(edit self, store: Slot, value: u64) {
  proved require @is_store(store) and not @has_value(store)
  claim @accesses.values == (old @accesses.values).with_item_at(store, value)
  claim @stores_with_value == old @stores_with_value | only(store)
  claim @holds_no_more_than(old self)
  claim every slot in 0..slot_count { @is_waiting(slot) == (old self).is_waiting(slot) }
  claim every head: Slot { @keeps_values(old self, head, @read_loads) }

  @accesses.values[store] = value
  @stores_with_value |= only(store)
  @retry(@starved_loads)
}

pub inline fn LoadStoreUnit.set_store_values(edit self, stores: Slots, value: u64) {
  proved require every store in 0..slot_count {
    if has(stores, store) { @is_store(store) and not @has_value(store) }
  }

  claim every slot in 0..slot_count {
    @is_waiting(slot) == (old self).is_waiting(slot)
      and @has_value(slot) == ((old self).has_value(slot) or has(stores, slot))
      and @accesses.values[slot]
        == if has(stores, slot) { value } else { old @accesses.values[slot] }
  }

  claim every head: Slot { @keeps_values(old self, head, @read_loads) }

  for store in each_slot(stores) {
    spec done = stores & ~_rest.left

    invariant every slot in 0..slot_count {
      (if has(_rest.left, slot) { has(stores, slot) })
        and @is_waiting(slot) == (old self).is_waiting(slot)
        and @has_value(slot) == ((old self).has_value(slot) or has(done, slot))
        and @accesses.values[slot]
          == if has(done, slot) { value } else { old @accesses.values[slot] }
    }

    @set_store_value(store, value)
  }
}

// Returns the loads that have read too early for this store. A cycle's stores go oldest first, so
// that a wait is blamed on the newest.
pub fn LoadStoreUnit.set_store_address(
  edit self,
  window: Window,
  store: Slot,
  span: Span,
  cycle: Size,
) -> Slots {
  proved require @is_store(store) and not @is_known(store)
  claim every slot in 0..slot_count {
    @is_store(slot) == (old self).is_store(slot)
      and @is_known(slot) == ((old self).is_known(slot) or slot == store)
      and @is_waiting(slot) == (old self).is_waiting(slot)
  }

  claim @accesses.spans == (old @accesses.spans).with_item_at(store, span)

  // A load has read too early just if the store gives it a byte. Any other is still right.
  claim every load in 0..slot_count {
    has(result, load) == (@has_read(load) and @supplies(window.head, store, load))
  }

  claim @keeps_values(old self, window.head, @read_loads & ~result)
  claim every load in 0..slot_count {
    every i in 0..8 {
      if @has_read(load) and @supplier(window.head, load, i) != store {
        @supplier(window.head, load, i) == (old self).supplier(window.head, load, i)
      }
    }
  }

  @accesses.place(store, span)
  @unknown_stores &= ~only(store)
  @known_stores |= only(store)

  newer = window.newer_than(store)
  supplied = @supplied_by(window, store, (@held_loads | @starved_loads | @read_loads) & newer)

  // This store may cover the one whose value they were waiting for.
  @retry(supplied)

  @update_holds(store, newer, supplied, cycle)
  supplied & @read_loads
}

// Tells the held loads after a store that its address is known.
inline fn LoadStoreUnit.update_holds(
  edit self,
  store: Slot,
  newer: Slots,
  supplied: Slots,
  cycle: Size,
) {
  claim every slot in 0..slot_count { @is_waiting(slot) == (old self).is_waiting(slot) }

  for load in each_slot(@held_loads & newer) {
    invariant every slot in 0..slot_count {
      @is_waiting(slot) == (old self).is_waiting(slot)
        and if has(_rest.left, slot) { has(@held_loads, slot) }
    }

    edit hold = @holds[load]
    if has(supplied, load) {
      (hold.needed_until, hold.last_supplier) = (cycle, @pcs[store])
    }

    if @blockers[load] == only(store) {
      (hold.until, hold.last_blocker) = (cycle, @pcs[store])
      @ready_loads |= only(load)
    }

    spec blockers = @blockers[load]
    prove if blockers & ~only(store) == 0 { blockers == 0 or blockers == only(store) } by bits
    @blockers[load] &= ~only(store)
  }
}

// Returns the stores that give the load at least one byte, of those that are known by now.
pub fn LoadStoreUnit.suppliers_of(self, window: Window, load: Slot) -> Slots {
  claim every store in 0..slot_count { has(result, store) == @supplies(window.head, store, load) }

  @forward_to(window, load, @accesses.spans[load]).suppliers
}

pub fn LoadStoreUnit.note_collision(edit self, pair: Pair) {
  proved require pair.load < @code_size()

  if @policy == :learn { @learned.note_collision(pair) }
}

// Returns the loads that the store gives a byte to.
fn LoadStoreUnit.supplied_by(self, window: Window, store: Slot, loads: Slots) -> Slots {
  proved require @is_known(store)
  claim every load in 0..slot_count {
    if has(result, load) { has(loads, load) }
  }

  claim every load in 0..slot_count {
    if has(loads, load) and is_older(window.head, store, load) {
      has(result, load) == @supplies(window.head, store, load)
    }
  }

  slots_where(
    loads & @accesses.near(@accesses.spans[store]),
    load => @gives_a_byte(window, store, load),
  )
}

// Overlapping isn't enough, since the stores between the two may cover all of the bytes that they
// share.
inline fn LoadStoreUnit.gives_a_byte(self, window: Window, store: Slot, load: Slot) -> Bool {
  claim if @is_known(store) and is_older(window.head, store, load) {
    result == @supplies(window.head, store, load)
  }

  (written, span) = (@accesses.spans[store], @accesses.spans[load])
  if overlap(written, span) == 0 { return false }
  between = @known_stores & window.newer_than(store) & window.older_than(load)
  covered = @accesses.forward(window, between, span).lanes
  prove every other in 0..slot_count {
    has(between, other)
      == (@is_known(other)
        and is_older(window.head, store, other)
        and is_older(window.head, other, load))
  }

  prove every i in 0..span.size {
    if @supplier(window.head, load, i) is some(other) and has(between, other) {
      @accesses.is_newest_writer(window, between, other, span.address_of(i))
        and lane(covered, i) == 0xff
    }
  }

  prove every i in 0..span.size {
    if @supplier(window.head, load, i) == store { lane(covered, i) == 0 }
  }

  overlap_outside(written, span, covered) != 0
}

// An ideal load comes with the stores that are foreseen to give it a byte, and ignores the policy.
pub fn LoadStoreUnit.set_load_address(
  edit self,
  window: Window,
  load: Slot,
  span: Span,
  cycle: Size,
  foreseen: Slots? = none,
) {
  proved require @is_free(load)
  claim every slot in 0..slot_count {
    @is_waiting(slot) == ((old self).is_waiting(slot) or slot == load)
  }

  claim @accesses.spans == (old @accesses.spans).with_item_at(load, span)
  claim @keeps_values(old self, window.head, @read_loads)

  // Its timer starts now, whatever the slot held before.
  claim every later: Size, max_wait: MaxWait {
    @is_overdue(load, later, max_wait) == (foreseen is none and later >= cycle + max_wait)
  }

  @accesses.place(load, span)
  @holds[load] = Hold {
    since: cycle,
    needed_until: cycle,
    until: cycle,
    is_ideal: foreseen is not none,
  }

  unknown = @unknown_stores & window.older_than(load)
  @blockers[load] = unknown & (foreseen else @stores_to_wait_for(@pcs[load], unknown))
  if @blockers[load] == 0 { @ready_loads |= only(load) } else { @held_loads |= only(load) }
}

// This is all that the policies disagree about.
fn LoadStoreUnit.stores_to_wait_for(self, load: Pc, unknown: Slots) -> Slots {
  match @policy {
    :wait => unknown
    :never_wait => 0
    :learn if not @learned.has_any(load) => 0
    :learn => slots_where(unknown, store => @learned.has(Pair { load, store: @pcs[store] }))
  }
}

// Ends the wait of each load that the policy has held for `max_wait` cycles. This comes after the
// cycle's stores, since they're in time.
pub fn LoadStoreUnit.give_up_long_waits(edit self, window: Window, cycle: Size, max_wait: MaxWait) {
  claim every slot in 0..slot_count { @is_waiting(slot) == (old self).is_waiting(slot) }
  claim every head: Slot { @keeps_values(old self, head, @read_loads) }

  // A load gives up just if its time has run out.
  claim every load in 0..slot_count {
    @is_held(load)
        == ((old self).is_held(load) and not (old self).is_overdue(load, cycle, max_wait))
      and @is_overdue(load, cycle, max_wait) == (old self).is_overdue(load, cycle, max_wait)
  }

  for load in each_slot(@held_loads & ~@ready_loads) {
    invariant every slot in 0..slot_count {
      @is_waiting(slot) == (old self).is_waiting(slot)
        and @is_overdue(slot, cycle, max_wait) == (old self).is_overdue(slot, cycle, max_wait)
        and if has(_rest.left, slot) {
          @is_held(slot) and (old self).is_held(slot)
        } else {
          @is_held(slot) == ((old self).is_held(slot) and not @is_overdue(slot, cycle, max_wait))
        }
    }

    edit hold = @holds[load]
    if hold.is_ideal or cycle - hold.since < max_wait { continue }
    (hold.until, hold.last_blocker) = (cycle, @pcs[window.newest(@blockers[load])])
    @ready_loads |= only(load)
  }
}

fn LoadStoreUnit.retry(edit self, loads: Slots) {
  @ready_loads |= @starved_loads & loads
  @starved_loads &= ~loads
}

// Lets every load that can read do so, and returns those that did.
pub fn LoadStoreUnit.read_ready_loads(edit self, window: Window, memory: Memory) -> Slots {
  claim every slot in 0..slot_count {
    if has(result, slot) {
      (old self).is_waiting(slot)
        and @has_read(slot)
        and @has_right_value(window.head, memory, slot)
    } else {
      @is_unchanged(old self, slot)
    }
  }

  claim @keeps_values(old self, window.head, old @read_loads)
  claim @holds_no_more_than(old self)

  loads = replace(edit @ready_loads, 0)
  @held_loads &= ~loads
  for load in each_slot(loads) {
    invariant every slot in 0..slot_count {
      if has(_rest.left, slot) {
        has(loads, slot) and @is_free(slot) and @accesses.values[slot] == old @accesses.values[slot]
      } else if has(loads & @read_loads, slot) {
        @has_right_value(window.head, memory, slot)
      } else {
        @is_unchanged(old self, slot)
      }
    }

    invariant @keeps_values(old self, window.head, old @read_loads)

    @try_to_read(window, memory, load)
  }

  loads & @read_loads
}

inline fn LoadStoreUnit.try_to_read(edit self, window: Window, memory: Memory, load: Slot) {
  proved require @is_free(load)
  claim if @has_read(load) { @has_right_value(window.head, memory, load) }
  claim @keeps_values(old self, window.head, old @read_loads)

  span = @accesses.spans[load]
  found = @forward_to(window, load, span)
  if found.suppliers & ~@stores_with_value != 0 {
    @starved_loads |= only(load)
  } else {
    value = found.over(memory.read(span))

    prove every i in 0..8 { @is_right_byte(window.head, memory, load, i, lane(value, i)) }
    @accesses.values[load] = value
    @read_loads |= only(load)
  }
}

inline fn LoadStoreUnit.forward_to(self, window: Window, load: Slot, span: Span) -> Forwarded {
  claim every i in 0..span.size {
    if newest_writer(@accesses.spans, @known_stores, window.head, load, span.address_of(i))
        is some(store) {
      lane(result.lanes, i) == 0xff
        and has(result.suppliers, store)
        and lane(result.value, i) == @accesses.byte_written(store, span.address_of(i))
    } else {
      lane(result.lanes, i) == 0 and lane(result.value, i) == 0
    }
  }

  claim every i in span.size..8 { lane(result.lanes, i) == 0 and lane(result.value, i) == 0 }
  claim every store in 0..slot_count {
    if has(result.suppliers, store) {
      any i in 0..span.size {
        newest_writer(@accesses.spans, @known_stores, window.head, load, span.address_of(i))
          == store
      }
    }
  }

  stores = @known_stores & window.older_than(load)
  prove every store in 0..slot_count {
    has(stores, store) == (@is_known(store) and is_older(window.head, store, load))
  }

  prove every store in 0..slot_count {
    every i in 0..span.size {
      @accesses.is_newest_writer(window, stores, store, span.address_of(i))
        == (newest_writer(@accesses.spans, @known_stores, window.head, load, span.address_of(i))
          == store)
    }
  }

  prove every store in 0..slot_count {
    if @accesses.gives_a_byte(window, stores, store, span) {
      any i in 0..span.size {
        newest_writer(@accesses.spans, @known_stores, window.head, load, span.address_of(i))
          == store
      }
    }
  }

  @accesses.forward(window, stores, span)
}

// Returns the store that each byte of the load would come from now, or none for memory.
pub fn LoadStoreUnit.supplier_of_each_byte(self, window: Window, load: Slot) -> List<Slot?> {
  span = @accesses.spans[load]
  List.filled_by(span.size, i => {
    found = @forward_to(window, load, Span { address: span.address_of(i), size: 1 })
    if found.suppliers == 0 { none } else { window.newest(found.suppliers) }
  })
}

pub fn LoadStoreUnit.waits_of(self, load: Slot) -> List<Wait> {
  var waits = List<Wait>()
  @holds[load].each_wait(@pcs[load], wait => waits.push(wait))
  waits
}

// Learns from the load's waits, and passes them on.
pub inline fn LoadStoreUnit.retire_load(edit self, load: Slot, on_wait: fn(Wait)) {
  @read_loads &= ~only(load)
  hold = @holds[load]
  hold.each_wait(@pcs[load], wait => {
    @learned.note_wait(wait)
    on_wait(wait)
  })
}

pub fn LoadStoreUnit.commit_store(edit self, store: Slot, edit memory: Memory) {
  require has(@known_stores & @stores_with_value, store)
  claim memory == (old memory).written(@accesses.spans[store], @accesses.values[store])

  // A load that had bytes from the oldest instruction now has the same bytes from memory.
  claim every load in 0..slot_count {
    if @has_read(load) and (old self).has_right_value(store, old memory, load) {
      @has_right_value((store + 1) % slot_count, memory, load)
    }
  }

  memory.write(@accesses.spans[store], @accesses.values[store])
  @known_stores &= ~only(store)
  @stores_with_value &= ~only(store)
  prove every load in 0..slot_count {
    if @has_read(load) and (old self).has_right_value(store, old memory, load) {
      @has_right_value((store + 1) % slot_count, memory, load)
    }
  } by {
    commit_keeps_the_value(old self, self, store, old memory, load)
  }
}

pub fn LoadStoreUnit.cancel(edit self, slots: Slots) {
  // A canceled store can't be committed or forwarded, and no other store is lost.
  claim @stores() == (old self).stores() & ~slots
  claim every slot in 0..slot_count {
    if has(slots, slot) {
      @is_free(slot) and not @has_value(slot)
    } else {
      @is_unchanged(old self, slot)
        and @is_store(slot) == (old self).is_store(slot)
        and @is_known(slot) == (old self).is_known(slot)
        and @has_value(slot) == (old self).has_value(slot)
    }
  }

  claim every head: Slot, memory: Memory, load: Slot {
    if (every slot in 0..slot_count {
      if has(slots, slot) { is_older(head, load, slot) }
    }) and (old self).has_right_value(head, memory, load) {
      @has_right_value(head, memory, load)
    }
  }

  @unknown_stores &= ~slots
  @known_stores &= ~slots
  @stores_with_value &= ~slots
  @held_loads &= ~slots
  @starved_loads &= ~slots
  @ready_loads &= ~slots
  @read_loads &= ~slots
}
