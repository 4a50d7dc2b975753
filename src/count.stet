// Counts of cycles, instructions and costs. Nothing limits them in an endless program, so this is
// the one place where a run may panic. That takes a count of more than 2^56.

pub inline fn plus(count: Size, amount: Size) -> Size {
  claim result == count + amount
  claim never panics except [overflowed]

  Size.of(count + amount) else overflowed()
}

pub fn overflowed() -> never { panic("a count has passed 2^56") }
