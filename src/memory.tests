test "values are stored lowest byte first, at any alignment" {
  var memory = Memory.new([1, 2, 3, 4, 5, 6])
  memory.write(Span { address: 1, size: 2 }, 0xffff_bbaa)
  expect memory.read(Span { address: 0, size: 4 }) == 0x04bb_aa01
  expect memory.read(Span { address: 3, size: 8 }) == 0x06_05_04
}

test "an access wraps around the end of memory" {
  var memory = Memory.new([])
  memory.write(Span { address: 0xfffe, size: 4 }, 0x4433_2211)
  expect memory.bytes[0xfffe..] == [0x11, 0x22] and memory.bytes[..3] == [0x33, 0x44, 0]
  expect memory.read(Span { address: 0xffff, size: 2 }) == 0x3322
}

type NearTheEnd = Int where -12 <= it <= 4

test "it agrees with a plain map of bytes" (writes: List<(NearTheEnd, AccessSize, u64)>) {
  var memory = Memory.new([]), model = Map<Int, u8>()
  for (start, size, value) in writes {
    span = Span { address: u16.wrap(start), size }
    before = memory.read(span).le_bytes()
    for i in 0..8 {
      expect before[i] == if i < size { model.get(start + i) else 0 } else { 0 }
    }

    memory.write(span, value)
    for i in 0..size { model[start + i] = value.le_bytes()[i] }
  }

  for at in -20..20 { expect memory.bytes[u16.wrap(at)] == (model.get(at) else 0) }
}
