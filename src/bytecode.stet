// Programs as bytes. Numbers are little-endian.
//
//   4 bytes       7f 4f 56 54
//   4 bytes       how many instructions there are
//   8 bytes each  the opcode, the destination, left and right registers, and a signed constant
//   the rest      how memory begins, from address 0
import ./isa { Instruction, Opcode, Program, Register }
import ./memory { memory_size }

// No assembly text starts with the first of these, so one command can take either.
const magic: [u8; 4] = [0x7f, 'O', 'V', 'T']
const header_size = 8
const instruction_size = 8

pub type Damaged = not_bytecode | truncated | bad_instruction(Size) | too_much_data

Damaged is Shown {
  fn text(self) -> Text {
    match self {
      :not_bytecode => "this isn't bytecode"
      :truncated => "the bytecode is cut short"
      :bad_instruction(pc) => "instruction {pc} of the bytecode isn't valid"
      :too_much_data => "the bytecode has more data than memory can hold"
    }
  }
}

pub fn is_bytecode(bytes: [u8]) -> Bool { bytes.starts_with(magic) }

pub fn encode(program: Program) -> List<u8> {
  claim never panics

  var bytes = copy magic[..]
  bytes.put_le32(u32(program.code.size))
  for instruction in program.code { bytes.put_le64(encode_instruction(instruction)) }
  bytes.extend(program.data)
  bytes
}

pub fn decode(bytes: [u8]) -> Program {
  // Building a Program that couldn't be run would be a panic, so this rules that out too.
  claim never panics
  claim terminates

  if not is_bytecode(bytes) { fail Damaged.not_bytecode }
  count = Int(bytes.le32(magic.size) else fail Damaged.truncated)
  data_start = header_size + count * instruction_size
  if data_start > bytes.size { fail Damaged.truncated }
  if bytes.size - data_start > memory_size { fail Damaged.too_much_data }

  var code = List<Instruction>()
  for pc in 0..count {
    word = bytes.load_le64(header_size + pc * instruction_size)
    instruction = decode_instruction(word) else fail Damaged.bad_instruction(pc)
    if not instruction.fits(count) { fail Damaged.bad_instruction(pc) }
    code.push(instruction)
  }

  Program { code, data: bytes[data_start..] }
}

// A file that has lost its end, or has had more added to it, is never taken for a program.
pub proof fn the_wrong_length_is_refused(program: Program, bytes: [u8]) {
  spec whole = encode(program)
  claim if bytes.size != whole.size and (whole.starts_with(bytes) or bytes.starts_with(whole)) {
    decode(bytes) fails
  }
}

fn encode_instruction(instruction: Instruction) -> u64 {
  claim decode_instruction(result) == instruction

  u64(Int(instruction.opcode))
    | (u64(instruction.destination) << 8)
    | (u64(instruction.left) << 16)
    | (u64(instruction.right) << 24)
    | (u64(u32.wrap(instruction.constant)) << 32)
}

fn decode_instruction(word: u64) -> Instruction? {
  Instruction {
    opcode: try Opcode.all.get(u8.wrap(word)),
    destination: try Register.of(u8.wrap(word >> 8)),
    left: try Register.of(u8.wrap(word >> 16)),
    right: try Register.of(u8.wrap(word >> 24)),
    constant: i32.wrap(word >> 32),
  }
}
