// Programs as bytes. Numbers are little-endian.
//
//   4 bytes       7f 4f 56 32
//   4 bytes       how many instructions there are
//   4 bytes       how many bytes of data there are
//   8 bytes each  the opcode, the destination, left and right registers, and a signed constant
//   the data      how memory begins, from address 0
//
// The first version is still read. It starts with 7f 4f 56 54, and doesn't say how much data there
// is, so that's the rest of the file.
import ./isa { Instruction, Opcode, Program, Register }
import ./memory { memory_size }

// How many of a file's first bytes say whether it's bytecode.
pub const magic_size = 4

// No assembly text starts with the first of these, so one command can take either.
const magic: [u8; magic_size] = [0x7f, 'O', 'V', '2']
const version_1_magic: [u8; magic_size] = [0x7f, 'O', 'V', 'T']

const count_at = 4
const data_size_at = 8
const header_size = 12
const version_1_header_size = 8
const instruction_size = 8

pub type Damaged = not_bytecode | truncated | extra_bytes | bad_instruction(Size) | too_much_data

Damaged is Shown {
  fn text(self) -> Text {
    match self {
      :not_bytecode => "this isn't bytecode"
      :truncated => "the bytecode is cut short"
      :extra_bytes => "the bytecode has bytes after its end"
      :bad_instruction(pc) => "instruction {pc} of the bytecode isn't valid"
      :too_much_data => "the bytecode has more data than memory can hold"
    }
  }
}

pub fn is_bytecode(bytes: [u8]) -> Bool {
  bytes.starts_with(magic) or bytes.starts_with(version_1_magic)
}

pub fn encode(program: Program) -> List<u8> {
  claim result.starts_with(magic) and stated_size(result) == result.size
  claim never panics

  var bytes = copy magic[..]
  bytes.put_le32(u32(program.code.size))
  bytes.put_le32(u32(program.data.size))
  for instruction in program.code { bytes.put_le64(encode_instruction(instruction)) }
  bytes.extend(program.data)
  bytes
}

pub fn decode(bytes: [u8]) -> Program {
  // Building a Program that couldn't be run would be a panic, so this rules that out too.
  claim never panics
  claim terminates
  claim if succeeds and not bytes.starts_with(version_1_magic) { stated_size(bytes) == bytes.size }

  if not is_bytecode(bytes) { fail Damaged.not_bytecode }
  has_data_size = bytes.starts_with(magic)
  count = Int(bytes.le32(count_at) else fail Damaged.truncated)
  code_start = if has_data_size { header_size } else { version_1_header_size }
  data_start = code_start + count * instruction_size
  if data_start > bytes.size { fail Damaged.truncated }

  data_size = if has_data_size {
    Int(bytes.load_le32(data_size_at))
  } else {
    bytes.size - data_start
  }

  if data_start + data_size > bytes.size { fail Damaged.truncated }
  if data_start + data_size < bytes.size { fail Damaged.extra_bytes }
  if data_size > memory_size { fail Damaged.too_much_data }

  var code = List<Instruction>()
  for pc in 0..count {
    // This is what a Program asks for. Without it, the proof takes a long search.
    invariant code.size == pc and every earlier in code { earlier.fits(count) }

    word = bytes.load_le64(code_start + pc * instruction_size)
    instruction = decode_instruction(word) else fail Damaged.bad_instruction(pc)
    if not instruction.fits(count) { fail Damaged.bad_instruction(pc) }
    code.push(instruction)
  }

  Program { code, data: bytes[data_start..] }
}

// Returns how long the file's header says that it is.
spec fn stated_size(bytes: [u8]) -> Int? {
  (count, data_size) = (try bytes.le32(count_at), try bytes.le32(data_size_at))
  header_size + Int(count) * instruction_size + Int(data_size)
}

// A file that has lost its end, or has had more added to it, is never taken for a program.
pub proof fn the_wrong_length_is_refused(program: Program, bytes: [u8]) {
  spec whole = encode(program)
  claim if bytes.size != whole.size and (whole.starts_with(bytes) or bytes.starts_with(whole)) {
    decode(bytes) fails
  }
}

fn encode_instruction(instruction: Instruction) -> u64 {
  claim decode_instruction(result) == instruction

  u64(Int(instruction.opcode))
    | (u64(instruction.destination) << 8)
    | (u64(instruction.left) << 16)
    | (u64(instruction.right) << 24)
    | (u64(u32.wrap(instruction.constant)) << 32)
}

fn decode_instruction(word: u64) -> Instruction? {
  Instruction {
    opcode: try Opcode.all.get(u8.wrap(word)),
    destination: try Register.of(u8.wrap(word >> 8)),
    left: try Register.of(u8.wrap(word >> 16)),
    right: try Register.of(u8.wrap(word >> 24)),
    constant: i32.wrap(word >> 32),
  }
}
