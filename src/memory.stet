// The machine's memory: 64 KiB of bytes. An access needn't be aligned, and one that runs off the
// end carries on at address 0.
//
// The bytes of an access travel in a u64, lowest address first. Each of its 8 bytes is a lane.

pub const memory_size = 1 << 16

pub type Address = u16
pub type AccessSize = Int where 1 <= it <= 8

// The bytes that a load or a store touches.
pub data Span { address: Address, size: AccessSize }

// Returns a mask of the lanes that the span uses.
pub fn Span.lanes(self) -> u64 {
  claim every i in 0..8 {
    lane(result, i) == if i < @size { 0xff } else { 0 }
  } by bits

  u64.max_value() >> (64 - 8 * @size)
}

pub fn Span.address_of(self, i: Int) -> Address { @address +% u16.wrap(i) }

// Returns how far past the span's start an address is, going around the end of memory if need be.
pub fn Span.offset_of(self, address: Address) -> Int { Int(address -% @address) }

pub spec fn Span.covers(self, address: Address) -> Bool { @offset_of(address) < @size }

pub fn lane(word: u64, i: Int) -> u8 {
  require 0 <= i < 8

  u8.wrap(word >> (8 * i))
}

pub proof fn same_lanes_are_equal(one: u64, other: u64) {
  claim if every i in 0..8 { lane(one, i) == lane(other, i) } { one == other } by bits
}

pub type Memory { pub readonly bytes: List<u8> } where bytes.size == memory_size

// The contents go at address 0, and the rest is zero.
pub fn Memory.new(contents: [u8]) -> Memory {
  require contents.size <= memory_size

  var bytes = List.filled(memory_size, u8(0))
  bytes[..contents.size].copy_from(contents)
  Memory { bytes }
}

pub fn Memory.read(self, span: Span) -> u64 {
  claim every i in 0..8 {
    lane(result, i) == if i < span.size { @bytes[span.address_of(i)] } else { 0 }
  }

  if span.address <= memory_size - 8 { return @bytes.load_le64(span.address) & span.lanes() }

  var word = u64(0)
  for i in 0..span.size { word |= u64(@bytes[span.address_of(i)]) << (8 * i) }
  word
}

pub fn Memory.write(edit self, span: Span, value: u64) {
  claim every i in 0..span.size { @bytes[span.address_of(i)] == lane(value, i) }
  claim every address: Address {
    span.covers(address) or @bytes[address] == (old @bytes)[address]
  }

  if span.address <= memory_size - 8 {
    kept = @bytes.load_le64(span.address) & ~span.lanes()
    @bytes.store_le64(span.address, kept | (value & span.lanes()))
    return
  }

  for i in 0..span.size { @bytes[span.address_of(i)] = lane(value, i) }
}

// Returns the memory as a write would leave it.
pub spec fn Memory.written(self, span: Span, value: u64) -> Memory {
  opaque

  claim every address: Address {
    result.bytes[address]
      == if span.covers(address) { lane(value, span.offset_of(address)) } else { @bytes[address] }
  }

  var memory = self
  memory.write(span, value)
  memory
}
