import ./helpers { valid_program }

// st2 [r3-2], r5, and then two bytes of data.
const body: [u8] = [17, 0, 5, 3, 0xfe, 0xff, 0xff, 0xff, 7, 9]
const sample: List<u8> = concat([[u8(0x7f), 0x4f, 0x56, 0x32, 1, 0, 0, 0, 2, 0, 0, 0], body])
const version_1_sample: List<u8> = concat([[u8(0x7f), 0x4f, 0x56, 0x54, 1, 0, 0, 0], body])

fn with_byte(take bytes: List<u8>, at: Int, byte: u8) -> List<u8> {
  bytes[at] = byte
  bytes
}

test "the format, worked by hand" {
  program = Program {
    code: [Instruction { opcode: :store2, left: 5, right: 3, constant: -2 }],
    data: [7, 9],
  }

  expect encode(program) == sample and decode(sample) == program
  expect decode(version_1_sample) == program
}

test "decoding undoes encoding" (drafts: List<Instruction>, data: List<u8>) {
  program = valid_program(drafts, data)
  expect decode(encode(program)) == program
}

test "damage is refused with a reason" {
  (bytes, code) = each((sample, 12), (version_1_sample, 8))
  expect decode(with_byte(bytes, 0, 0)) fails :not_bytecode
  expect decode(bytes[..each(4..code + 8)]) fails :truncated
  expect decode(with_byte(bytes, 7, 0xff)) fails :truncated
  expect decode(with_byte(bytes, code, 25)) fails :bad_instruction(0)  // There's no such opcode.
  expect decode(with_byte(bytes, code, 24)) fails :bad_instruction(0)  // It jumps to -2.

  // A store has no destination, and there's no r16.
  expect decode(with_byte(bytes, code + 1, 1)) fails :bad_instruction(0)
  expect decode(with_byte(bytes, code + each(2, 3), 16)) fails :bad_instruction(0)
}

test "the data has to be as long as the header says" {
  expect decode(sample[..each(20, 21)]) fails :truncated
  expect decode(with_byte(sample, 11, 0xff)) fails :truncated
  expect decode(with_byte(sample, 8, 1)) fails :extra_bytes
}

fn sample_with_data(size: u32) -> List<u8> {
  concat([sample[..8], size.le_bytes(), body[..8], List.filled(size, u8(1))])
}

test "the data may fill memory, and no more" {
  expect decode(sample_with_data(memory_size)).data.size == memory_size
  expect decode(sample_with_data(memory_size + 1)) fails :too_much_data

  full = concat([version_1_sample[..16], List.filled(memory_size, u8(1))])
  expect decode(full).data.size == memory_size
  expect decode(concat([full, "x"])) fails :too_much_data
}
