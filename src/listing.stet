// Turns a program, or what it leaves in memory, back into assembly text.
import ./isa { Instruction, Program }
import ./memory { Memory }

const bytes_per_line = 16

// Returns text that assembles to the same program, with each instruction's number in a comment.
pub fn listing(program: Program) -> Text {
  claim never panics

  var text = ""
  for pc, instruction in program.code { text.add("{assembly(instruction).pad_end(28)} ; {pc}\n") }
  text + data_lines(program.data)
}

// Leaves out the rows that are all zero.
pub fn memory_dump(memory: Memory) -> Text {
  claim never panics

  last = memory.bytes.find_last_where(byte => byte != 0) else return ""
  data_lines(memory.bytes[..last + 1])
}

// Rows of zeros are left out, apart from the last, which gives the size.
fn data_lines(data: [u8]) -> Text {
  var text = ""
  for start in 0..data.size by bytes_per_line {
    row = data[start..].first_items(bytes_per_line)
    if start + row.size == data.size or row.any(byte => byte != 0) {
      text.add(".data 0x{start.hex(4)} {row.map(byte => "0x{byte.hex(2)}").join(" ")}\n")
    }
  }

  text
}

pub fn assembly(instruction: Instruction) -> Text {
  Instruction { opcode, destination, left, right, constant } = instruction
  operand = operand_text(instruction)
  opcode.mnemonic + match opcode.form {
    :move => " r{destination}, {operand}"
    :arithmetic => " r{destination}, r{left}, {operand}"
    :load => " r{destination}, [{operand}]"
    :store => " [{operand}], r{left}"
    :branch => " r{left}, r{right}, {constant}"
    :jump => " {constant}"
    :halt => ""
  }
}

fn operand_text(instruction: Instruction) -> Text {
  Instruction { opcode, right, constant, .. } = instruction
  magnitude = Int(constant).abs()
  is_address = opcode.form is :load | :store
  digits = if is_address and magnitude > 9 { "0x{magnitude.hex(1)}" } else { "{magnitude}" }
  if right == 0 {
    return if constant < 0 { "-{digits}" } else { digits }
  }

  if constant == 0 { "r{right}" } else { "r{right}{if constant < 0 { "-" } else { "+" }}{digits}" }
}
