import ./helpers { valid_program }

// st2 [r3-2], r5, and then two bytes of data.
const sample: [u8] = [0x7f, 0x4f, 0x56, 0x54, 1, 0, 0, 0, 17, 0, 5, 3, 0xfe, 0xff, 0xff, 0xff, 7, 9]

fn sample_with(at: Int, byte: u8) -> List<u8> {
  var bytes = copy sample
  bytes[at] = byte
  bytes
}

test "the format, worked by hand" {
  program = Program {
    code: [Instruction { opcode: :store2, left: 5, right: 3, constant: -2 }],
    data: [7, 9],
  }

  expect encode(program) == sample and decode(sample) == program
}

test "decoding undoes encoding" (drafts: List<Instruction>, data: List<u8>) {
  program = valid_program(drafts, data)
  expect decode(encode(program)) == program
}

test "damage is refused with a reason" {
  expect decode(sample_with(0, 0)) fails :not_bytecode
  expect decode(sample[..each(4..16)]) fails :truncated
  expect decode(sample_with(7, 0xff)) fails :truncated
  expect decode(sample_with(8, 25)) fails :bad_instruction(0)  // There's no such opcode.
  expect decode(sample_with(8, 24)) fails :bad_instruction(0)  // It jumps to -2.
  expect decode(sample_with(9, 1)) fails :bad_instruction(0)  // A store has no destination.
  expect decode(sample_with(each(10, 11), 16)) fails :bad_instruction(0)  // There's no r16.
}

test "the data may fill memory, and no more" {
  full = concat([sample[..16], List.filled(memory_size, u8(1))])
  expect decode(full).data.size == memory_size
  expect decode(concat([full, "x"])) fails :too_much_data
}
