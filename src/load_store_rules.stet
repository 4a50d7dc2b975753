// What the load-store unit's claims talk about. The order of the slots depends only on the window's
// head, so that's all that these are given.
part of load_store

pub spec fn LoadStoreUnit.code_size(self) -> Int { @learned.code_size() }

pub spec fn LoadStoreUnit.is_store(self, slot: Slot) -> Bool { has(@stores(), slot) }

pub spec fn LoadStoreUnit.is_known(self, store: Slot) -> Bool { has(@known_stores, store) }

pub spec fn LoadStoreUnit.has_value(self, store: Slot) -> Bool { has(@stores_with_value, store) }

// Whether it's a load that has an address, and hasn't read yet.
pub spec fn LoadStoreUnit.is_waiting(self, load: Slot) -> Bool {
  has(@held_loads, load) or has(@starved_loads, load) or has(@ready_loads, load)
}

// Whether it's a load that's still to be held when this cycle's loads read.
pub spec fn LoadStoreUnit.is_held(self, load: Slot) -> Bool {
  has(@held_loads, load) and not has(@ready_loads, load)
}

// Whether a load has a timer, and holding it in this cycle would make more than `max_wait` cycles.
pub spec fn LoadStoreUnit.is_overdue(self, load: Slot, cycle: Int, max_wait: Int) -> Bool {
  not @holds[load].is_ideal and cycle + 1 > @holds[load].since + max_wait
}

// Whether a change has begun no wait, and restarted no timer.
pub spec fn LoadStoreUnit.holds_no_more_than(self, before: LoadStoreUnit) -> Bool {
  @holds == before.holds and every load in 0..slot_count {
    if @is_held(load) { before.is_held(load) }
  }
}

pub spec fn LoadStoreUnit.is_free(self, slot: Slot) -> Bool {
  not (@is_store(slot) or @is_waiting(slot) or @has_read(slot))
}

// Returns the newest store before the load that's known to write its byte number i, if any does.
pub spec fn LoadStoreUnit.supplier(self, head: Slot, load: Slot, i: Int) -> Slot? {
  require 0 <= i < 8

  newest_writer(@accesses.spans, @known_stores, head, load, @accesses.spans[load].address_of(i))
}

// Whether the store gives the load a byte.
pub spec fn LoadStoreUnit.supplies(self, head: Slot, store: Slot, load: Slot) -> Bool {
  any i in 0..@accesses.spans[load].size { @supplier(head, load, i) == store }
}

// The spec's first rule, for the stores that are known so far. Those that have retired are in
// memory.
pub spec fn LoadStoreUnit.has_right_value(self, head: Slot, memory: Memory, load: Slot) -> Bool {
  opaque
  every i in 0..8 { @has_right_byte(head, memory, load, i) }
}

spec fn LoadStoreUnit.has_right_byte(self, head: Slot, memory: Memory, load: Slot, i: Int) -> Bool {
  require 0 <= i < 8

  @is_right_byte(head, memory, load, i, lane(@accesses.values[load], i))
}

spec fn LoadStoreUnit.is_right_byte(
  self,
  head: Slot,
  memory: Memory,
  load: Slot,
  i: Int,
  byte: u8,
) -> Bool {
  require 0 <= i < 8

  span = @accesses.spans[load]
  if i >= span.size { return byte == 0 }
  store = @supplier(head, load, i) else return byte == memory.bytes[span.address_of(i)]
  @has_value(store) and byte == @accesses.byte_written(store, span.address_of(i))
}

// Whether a change has left alone a load, and all that it took from the stores.
spec fn has_same_sources(
  before: LoadStoreUnit,
  now: LoadStoreUnit,
  head: Slot,
  load: Slot,
) -> Bool {
  now.accesses.spans[load] == before.accesses.spans[load]
    and now.accesses.values[load] == before.accesses.values[load]
    and every i in 0..before.accesses.spans[load].size {
      now.supplier(head, load, i) == before.supplier(head, load, i)
        and if before.supplier(head, load, i) is some(store) and before.has_value(store) {
          now.has_value(store)
            and now.accesses.spans[store] == before.accesses.spans[store]
            and now.accesses.values[store] == before.accesses.values[store]
        }
    }
}

proof fn same_sources_give_the_same_value(
  before: LoadStoreUnit,
  now: LoadStoreUnit,
  head: Slot,
  memory: Memory,
  load: Slot,
) {
  about before.has_right_value(head, memory, load), now.has_right_value(head, memory, load)

  require has_same_sources(before, now, head, load) and before.has_right_value(head, memory, load)

  claim now.has_right_value(head, memory, load)

  prove every i in 0..8 { before.has_right_byte(head, memory, load, i) }
}

// Whether each of these loads that had the right value before a change still has.
pub spec fn LoadStoreUnit.keeps_values(
  self,
  before: LoadStoreUnit,
  head: Slot,
  loads: Slots,
) -> Bool {
  every memory: Memory, load: Slot {
    if has(loads, load) and before.has_right_value(head, memory, load) {
      @has_right_value(head, memory, load)
    }
  }
}

// Whether a load is at the same stage, or a store has the same value.
pub spec fn LoadStoreUnit.is_unchanged(self, before: LoadStoreUnit, slot: Slot) -> Bool {
  @is_waiting(slot) == before.is_waiting(slot)
    and @has_read(slot) == before.has_read(slot)
    and @accesses.values[slot] == before.accesses.values[slot]
}

proof fn commit_keeps_the_value(
  before: LoadStoreUnit,
  now: LoadStoreUnit,
  store: Slot,
  memory: Memory,
  load: Slot,
) {
  require before.is_known(store)
    and before.has_read(load)
    and before.has_right_value(store, memory, load)
  require now.accesses == before.accesses
  require every slot in 0..slot_count {
    now.is_known(slot) == (before.is_known(slot) and slot != store)
      and now.has_value(slot) == (before.has_value(slot) and slot != store)
  }

  spec head = (store + 1) % slot_count
  spec written = memory.written(before.accesses.spans[store], before.accesses.values[store])
  claim now.has_right_value(head, written, load)

  prove every i in 0..8 { before.has_right_byte(store, memory, load, i) }
  prove every i in 0..8 {
    now.supplier(head, load, i)
      == if before.supplier(store, load, i) == store {
        none
      } else {
        before.supplier(store, load, i)
      }
  }

  prove every i in 0..8 { now.has_right_byte(head, written, load, i) }
}

// When anything but a store retires, the loads after it are left as they were.
pub proof fn retiring_keeps_the_value(
  before: LoadStoreUnit,
  now: LoadStoreUnit,
  head: Slot,
  memory: Memory,
  load: Slot,
) {
  require not before.is_known(head) and load != head and before.has_right_value(head, memory, load)
  require now.accesses == before.accesses
  require every slot in 0..slot_count {
    now.is_known(slot) == before.is_known(slot) and now.has_value(slot) == before.has_value(slot)
  }

  claim now.has_right_value((head + 1) % slot_count, memory, load)

  prove every i in 0..8 {
    now.supplier((head + 1) % slot_count, load, i) == before.supplier(head, load, i)
  }
}

// By the time that a load is the oldest, every store before it has reached memory.
pub proof fn oldest_load_reads_memory(unit: LoadStoreUnit, memory: Memory, load: Slot) {
  require unit.has_right_value(load, memory, load)
  claim unit.accesses.values[load] == memory.read(unit.accesses.spans[load])

  prove every i in 0..8 { unit.has_right_byte(load, memory, load, i) }

  same_lanes_are_equal(unit.accesses.values[load], memory.read(unit.accesses.spans[load]))
}
