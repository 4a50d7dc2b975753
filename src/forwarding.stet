// Assembles a load's value from pending stores that overlap it in any way. All eight lanes are
// handled at once, by masks.
import ./memory { Address, Span }
import ./window { Slot, Slots, Window, only, slot_count }

// Memory is divided into blocks of 8 bytes, so an access touches one or two. Far-apart blocks share
// a bucket.
const bucket_count = 512

fn bucket_of(address: Address) -> Int { Int(address) / 8 % bucket_count }
fn first_bucket(span: Span) -> Int { bucket_of(span.address) }
fn last_bucket(span: Span) -> Int { bucket_of(span.address_of(span.size - 1)) }

// What each slot's load or store touches, and the value that it has read or will write.
pub type Accesses {
  pub readonly spans: [Span; slot_count],
  pub values: [u64; slot_count],

  // The slots whose spans touch each bucket, so that a search can skip all of the others.
  buckets: [Slots; bucket_count],
}

pub fn Accesses.new() -> Accesses {
  var buckets = [u64(0); bucket_count]
  buckets[0] = u64.max_value()
  Accesses {
    spans: [Span { address: 0, size: 1 }; slot_count],
    values: [u64(0); slot_count],
    buckets,
  }
}

pub fn Accesses.place(edit self, slot: Slot, span: Span) {
  @buckets[first_bucket(@spans[slot])] &= ~only(slot)
  @buckets[last_bucket(@spans[slot])] &= ~only(slot)
  @spans[slot] = span
  @buckets[first_bucket(span)] |= only(slot)
  @buckets[last_bucket(span)] |= only(slot)
}

// Returns every slot that shares a byte with the span, and perhaps a few more.
pub fn Accesses.near(self, span: Span) -> Slots {
  @buckets[first_bucket(span)] | @buckets[last_bucket(span)]
}

// The part of a load that comes from stores.
pub data Forwarded {
  suppliers: Slots = 0,  // the stores that give it at least one byte
  lanes: u64 = 0,        // a mask of the bytes that they give
  value: u64 = 0,
}

// Fills in the other bytes from what memory holds.
pub fn Forwarded.over(self, in_memory: u64) -> u64 { @value | (in_memory & ~@lanes) }

// Takes each byte of the load from the newest of these stores that writes it.
pub inline fn Accesses.forward(self, window: Window, stores: Slots, load: Span) -> Forwarded {
  var found = Forwarded {}, left = stores & @near(load)
  while left != 0 and found.lanes != load.lanes() {
    slot = window.newest(left)
    left &= ~only(slot)
    lanes = overlap(@spans[slot], load) & ~found.lanes
    if lanes != 0 {
      found.suppliers |= only(slot)
      found.lanes |= lanes
      found.value |= align(@values[slot], @spans[slot], load) & lanes
    }
  }

  found
}

// Returns a mask of the load's lanes that the store writes.
pub fn overlap(store: Span, load: Span) -> u64 { align(store.lanes(), store, load) & load.lanes() }

// Moves each of a store's lanes to the load's lane for the same address.
fn align(word: u64, store: Span, load: Span) -> u64 {
  ahead = load.offset_of(store.address)
  behind = store.offset_of(load.address)
  if ahead < 8 { word <<% (8 * ahead) } else if behind < 8 { word >> (8 * behind) } else { 0 }
}
