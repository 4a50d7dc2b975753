// Assembles a load's value from pending stores that overlap it in any way. All eight lanes are
// handled at once, by masks.
import ./memory { Address, Span, lane }
import ./window { Slot, Slots, Window, has, is_older, newest_before, only, slot_count }

// Memory is divided into blocks of 8 bytes, so an access touches one or two. Far-apart blocks share
// a bucket.
const bucket_count = 512

fn bucket_of(address: Address) -> Int { Int(address) / 8 % bucket_count }
fn first_bucket(span: Span) -> Int { bucket_of(span.address) }
fn last_bucket(span: Span) -> Int { bucket_of(span.address_of(span.size - 1)) }

// What each slot's load or store touches, and the value that it has read or will write.
pub type Accesses {
  pub readonly spans: [Span; slot_count],
  pub values: [u64; slot_count],

  // The slots whose spans touch each bucket, so that a search can skip all of the others.
  buckets: [Slots; bucket_count],
}
  claim every slot in 0..slot_count {
    has(@buckets[first_bucket(@spans[slot])], slot)
      and has(@buckets[last_bucket(@spans[slot])], slot)
  }

pub fn Accesses.new() -> Accesses {
  var buckets = [u64(0); bucket_count]
  buckets[0] = u64.max_value()
  Accesses {
    spans: [Span { address: 0, size: 1 }; slot_count],
    values: [u64(0); slot_count],
    buckets,
  }
}

pub fn Accesses.place(edit self, slot: Slot, span: Span) {
  claim @spans == (old @spans).with_item_at(slot, span) and @values == old @values

  @buckets[first_bucket(@spans[slot])] &= ~only(slot)
  @buckets[last_bucket(@spans[slot])] &= ~only(slot)
  @spans[slot] = span
  @buckets[first_bucket(span)] |= only(slot)
  @buckets[last_bucket(span)] |= only(slot)
}

// Returns every slot that shares a byte with the span, and perhaps a few more.
pub fn Accesses.near(self, span: Span) -> Slots {
  claim every slot in 0..slot_count {
    every i in 0..span.size {
      if @spans[slot].covers(span.address_of(i)) { has(result, slot) }
    }
  }

  @buckets[first_bucket(span)] | @buckets[last_bucket(span)]
}

// The part of a load that comes from stores.
pub data Forwarded {
  suppliers: Slots = 0,  // the stores that give it at least one byte
  lanes: u64 = 0,        // a mask of the bytes that they give
  value: u64 = 0,
}

// Fills in the other bytes from what memory holds.
pub fn Forwarded.over(self, in_memory: u64) -> u64 {
  claim every i in 0..8 {
    if lane(@lanes, i) == 0xff { lane(result, i) == lane(@value, i) }
  } by bits

  claim every i in 0..8 {
    if lane(@lanes, i) == 0 and lane(@value, i) == 0 { lane(result, i) == lane(in_memory, i) }
  } by bits

  fill(@value, in_memory, ~@lanes)
}

// Takes each byte of the load from the newest of these stores that writes it.
pub inline fn Accesses.forward(self, window: Window, stores: Slots, load: Span) -> Forwarded {
  claim every i in 0..load.size {
    every slot in 0..slot_count {
      if @is_newest_writer(window, stores, slot, load.address_of(i)) {
        lane(result.lanes, i) == 0xff
          and has(result.suppliers, slot)
          and lane(result.value, i) == @byte_written(slot, load.address_of(i))
      }
    }
  }

  claim every i in 0..load.size {
    if not @is_written(stores, load.address_of(i)) {
      lane(result.lanes, i) == 0 and lane(result.value, i) == 0
    }
  }

  claim every i in load.size..8 { lane(result.lanes, i) == 0 and lane(result.value, i) == 0 }

  // It names no store that gives the load nothing.
  claim every slot in 0..slot_count {
    if has(result.suppliers, slot) { @gives_a_byte(window, stores, slot, load) }
  }

  var found = Forwarded {}, left = stores & @near(load)
  while left != 0 and found.lanes != load.lanes() {
    invariant every slot in 0..slot_count {
      if has(left, slot) { has(stores, slot) }
    }

    invariant every i in 0..load.size { @is_lane_in_hand(window, stores, left, load, found, i) }
    invariant every i in load.size..8 { lane(found.lanes, i) == 0 and lane(found.value, i) == 0 }
    invariant every slot in 0..slot_count {
      if has(found.suppliers, slot) { @gives_a_byte(window, stores, slot, load) }
    }

    slot = window.newest(left)
    spec was_left = left
    left &= ~only(slot)
    found = found.with_older(slot, @spans[slot], @values[slot], load)
    prove every other in 0..slot_count {
      has(left, other) == (has(was_left, other) and other != slot)
    }

    prove every other in 0..slot_count {
      if has(was_left, other) { window.age_rank(other) <= window.age_rank(slot) }
    }
  }

  found
}

// Adds what a store gives the load, in the lanes that no newer store has filled.
inline fn Forwarded.with_older(self, slot: Slot, store: Span, value: u64, load: Span) -> Forwarded {
  claim every other in 0..slot_count {
    if has(@suppliers, other) { has(result.suppliers, other) }
  }

  claim every i in 0..load.size {
    if lane(@lanes, i) == 0xff or not store.covers(load.address_of(i)) {
      lane(result.lanes, i) == lane(@lanes, i) and lane(result.value, i) == lane(@value, i)
    }
  }

  claim every i in 0..load.size {
    if lane(@lanes, i) == 0 and lane(@value, i) == 0 and store.covers(load.address_of(i)) {
      lane(result.lanes, i) == 0xff
        and has(result.suppliers, slot)
        and lane(result.value, i) == lane(value, store.offset_of(load.address_of(i)))
    }
  }

  claim every i in load.size..8 {
    lane(result.lanes, i) == lane(@lanes, i) and lane(result.value, i) == lane(@value, i)
  }

  claim every other in 0..slot_count {
    if has(result.suppliers, other) and not has(@suppliers, other) {
      other == slot
        and any i in 0..load.size { lane(@lanes, i) != 0xff and store.covers(load.address_of(i)) }
    }
  }

  lanes = overlap_outside(store, load, @lanes)
  if lanes == 0 { return self }
  Forwarded {
    suppliers: @suppliers | only(slot),
    lanes: @lanes | lanes,
    value: fill(@value, align(value, store, load), lanes),
  }
}

// Fills the empty lanes of a word that the mask selects from another word.
fn fill(word: u64, from: u64, mask: u64) -> u64 {
  claim every i in 0..8 {
    if lane(mask, i) == 0 {
      lane(result, i) == lane(word, i)
    } else if lane(mask, i) == 0xff and lane(word, i) == 0 {
      lane(result, i) == lane(from, i)
    }
  } by bits

  word | (from & mask)
}

// Returns a mask of the load's lanes that the store writes.
pub fn overlap(store: Span, load: Span) -> u64 {
  claim every i in 0..8 {
    lane(result, i) == if i < load.size and store.covers(load.address_of(i)) { 0xff } else { 0 }
  }

  align(store.lanes(), store, load) & load.lanes()
}

// Returns a mask of the load's lanes that the store writes, apart from those that are filled.
pub inline fn overlap_outside(store: Span, load: Span, filled: u64) -> u64 {
  claim every i in 0..8 {
    lane(result, i)
      == if i < load.size and store.covers(load.address_of(i)) { ~lane(filled, i) } else { 0 }
  }

  claim (result != 0)
    == any i in 0..load.size { store.covers(load.address_of(i)) and lane(filled, i) != 0xff }

  lanes = overlap(store, load) & ~filled
  prove lanes == 0 or any i in 0..8 { lane(lanes, i) != 0 } by bits
  lanes
}

// Moves each of a store's lanes to the load's lane for the same address.
fn align(word: u64, store: Span, load: Span) -> u64 {
  claim every i in 0..8 {
    lane(result, i)
      == if store.offset_of(load.address_of(i)) < 8 {
        lane(word, store.offset_of(load.address_of(i)))
      } else {
        0
      }
  } by bits

  ahead = load.offset_of(store.address)
  behind = store.offset_of(load.address)
  if ahead < 8 { word <<% (8 * ahead) } else if behind < 8 { word >> (8 * behind) } else { 0 }
}

spec fn Accesses.writes(self, stores: Slots, slot: Slot, address: Address) -> Bool {
  has(stores, slot) and @spans[slot].covers(address)
}

spec fn Accesses.is_written(self, stores: Slots, address: Address) -> Bool {
  any slot in 0..slot_count { @writes(stores, slot, address) }
}

pub spec fn Accesses.is_newest_writer(
  self,
  window: Window,
  stores: Slots,
  slot: Slot,
  address: Address,
) -> Bool {
  @writes(stores, slot, address) and every other in 0..slot_count {
    if @writes(stores, other, address) { window.age_rank(other) <= window.age_rank(slot) }
  }
}

pub spec fn Accesses.gives_a_byte(
  self,
  window: Window,
  stores: Slots,
  slot: Slot,
  load: Span,
) -> Bool {
  any i in 0..load.size { @is_newest_writer(window, stores, slot, load.address_of(i)) }
}

pub spec fn Accesses.byte_written(self, slot: Slot, address: Address) -> u8 {
  offset = @spans[slot].offset_of(address)
  if offset < 8 { lane(@values[slot], offset) } else { 0 }
}

// A lane is either filled by its newest writer, or empty with all of its writers still to be seen.
spec fn Accesses.is_lane_in_hand(
  self,
  window: Window,
  stores: Slots,
  left: Slots,
  load: Span,
  found: Forwarded,
  i: Int,
) -> Bool {
  address = load.address_of(i)
  if not 0 <= i < 8 { return true }
  if lane(found.lanes, i) == 0xff {
    @is_written(stores, address) and every slot in 0..slot_count {
      if @is_newest_writer(window, stores, slot, address) {
        has(found.suppliers, slot) and lane(found.value, i) == @byte_written(slot, address)
      }
    }
  } else {
    lane(found.lanes, i) == 0 and lane(found.value, i) == 0 and every slot in 0..slot_count {
      if @writes(stores, slot, address) { has(left, slot) }
    }
  }
}

// Returns the newest of the stores that come before the load and write the address, if any does.
pub spec fn newest_writer(
  spans: [Span; slot_count],
  stores: Slots,
  head: Slot,
  load: Slot,
  address: Address,
) -> Slot? {
  opaque

  claim if result is some(store) {
    has(stores, store) and spans[store].covers(address) and is_older(head, store, load)
  }

  claim every other in 0..slot_count {
    if has(stores, other) and spans[other].covers(address) and is_older(head, other, load) {
      result is some(store) and not is_older(head, store, other)
    }
  }

  var writers = u64(0)
  for slot in 0..slot_count {
    invariant every other in 0..slot_count {
      has(writers, other) == (other < slot and has(stores, other) and spans[other].covers(address))
    }

    if has(stores, slot) and spans[slot].covers(address) { writers |= only(slot) }
  }

  newest_before(head, writers, load)
}
