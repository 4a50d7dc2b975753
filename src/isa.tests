fn compute(opcode: Opcode, left: u64, right: u64) -> u64 {
  Instruction { opcode }.compute(left, right)
}

const minus_one = u64.max_value()

test "arithmetic wraps at 64 bits" {
  expect compute(:add, minus_one, 3) == 2
  expect compute(:subtract, 2, 3) == minus_one
  expect compute(:multiply, minus_one, minus_one) == 1
  expect compute(:shift_left, 3, 63) == 1 << 63 and compute(:shift_left, 3, 65) == 6
  expect compute(:shift_right, minus_one, 60) == 15 and compute(:shift_right, 6, 65) == 3
}

test "the bit operations" {
  expect compute(:bit_and, 0b1100, 0b1010) == 0b1000
  expect compute(:bit_or, 0b1100, 0b1010) == 0b1110
  expect compute(:bit_xor, 0b1100, 0b1010) == 0b0110
}

test "division is unsigned, and has an answer for zero" {
  expect compute(:divide, minus_one, 1 << 60) == 15 and compute(:remainder, 17, 5) == 2
  expect compute(:divide, 17, 0) == minus_one and compute(:remainder, 17, 0) == 17
}

test "the constant is signed, and is added to the right register" {
  expect Instruction { opcode: :set, constant: -1 }.compute(0, 0) == minus_one
  expect Instruction { opcode: :subtract, constant: -2 }.compute(10, 5) == 7
  expect Instruction { opcode: :load2, constant: -2 }.span(1) == Span { address: 0xffff, size: 2 }
}

test "branches compare signed numbers" {
  outcomes = [Opcode.if_equal, :if_not_equal, :if_less, :if_not_less].map(opcode => {
    [minus_one, 1, 2].map(left => Int(Instruction { opcode }.is_taken(left, 1)))
  })

  expect outcomes == [[0, 1, 0], [1, 0, 1], [1, 0, 0], [0, 1, 1]]
}

test "a target may be just past the last instruction, and no further" {
  opcode = each(Opcode.jump, Opcode.if_less)
  expect Instruction { opcode, constant: 3 }.fits(3)
  expect not Instruction { opcode, constant: each(i32(-1), i32(4)) }.fits(3)
}
