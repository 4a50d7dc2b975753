import ./memory { AccessSize }

// Puts the stores in consecutive slots, oldest first, and forwards from all of them.
fn forward_from(stores: [(Span, u64)], load: Span, head: Slot = 0) -> Forwarded {
  var accesses = Accesses.new(), ring = Window { head }, slots = u64(0)
  for (span, value) in stores {
    slot = ring.push()
    accesses.place(slot, span)
    accesses.values[slot] = value
    slots |= only(slot)
  }

  accesses.forward(ring, slots, load)
}

fn at(address: Int, size: AccessSize) -> Span { Span { address: u16.wrap(address), size } }

test "three stores and memory each give some bytes, and a covered store gives none" {
  found = forward_from(
    [
      (at(11, 1), 0xdd),
      (at(4, 8), 0xa7a6_a5a4_a3a2_a1a0),
      (at(11, 2), 0xb1b0),
      (at(15, 4), 0xc3c2_c1c0),
    ],
    at(8, 8),
  )

  expect found.over(0xeeee_eeee_eeee_eeee) == 0xc0ee_eeb1_b0a6_a5a4
  expect found.suppliers == 0b1110
}

test "a store that only touches the load's edge gives nothing" {
  expect forward_from([(at(4, 4), 1), (at(10, 8), 1)], at(8, 2)) == Forwarded {}
}

// These addresses are on both sides of the end of memory.
type Near = Int where -10 <= it <= 10

test "it agrees with writing the stores a byte at a time" (
  drafts: List<(Near, AccessSize, u64)>,
  start: Near,
  size: AccessSize,
  head: Slot,
) {
  stores = drafts.first_items(slot_count)
  var written = Map<Int, (u8, Int)>()
  for index, (address, length, value) in stores {
    for i in 0..length {
      written[address + i] = (value.le_bytes()[i], (head + index) % slot_count)
    }
  }

  var expected = Forwarded {}
  for i in 0..size {
    (byte, slot) = written.get(start + i) else continue
    expected.suppliers |= u64(1) << slot
    expected.lanes |= u64(0xff) << (8 * i)
    expected.value |= u64(byte) << (8 * i)
  }

  placed = stores.map(((address, length, value)) => (at(address, length), value))
  expect forward_from(placed, at(start, size), head) == expected
}

test "a store that only shares a bucket gives nothing" {
  expect forward_from([(at(8 + 8 * bucket_count, 8), 1)], at(8, 8)) == Forwarded {}
}

test "a slot that's used again is only found at its new address" {
  var accesses = Accesses.new()
  accesses.place(5, at(100, 8))
  accesses.place(5, at(108, 8))
  expect [96, 104, 112, 120].map(address => accesses.near(at(address, 8)))
    == [0, only(5), only(5), 0]
}
