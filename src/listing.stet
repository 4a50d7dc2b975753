// Turns a program back into assembly text.
import ./isa { Instruction, Program }

const bytes_per_line = 16

// Returns text that assembles to the same program, with each instruction's number in a comment.
pub fn listing(program: Program) -> Text {
  var text = ""
  for pc, instruction in program.code { text.add("{assembly(instruction).pad_end(28)} ; {pc}\n") }

  for start in 0..program.data.size by bytes_per_line {
    row = program.data[start..].first_items(bytes_per_line)
    is_last = start + row.size == program.data.size
    if is_last or row.any(byte => byte != 0) {
      text.add(".data 0x{start.hex(4)} {row.map(byte => "0x{byte.hex(2)}").join(" ")}\n")
    }
  }

  text
}

pub fn assembly(instruction: Instruction) -> Text {
  Instruction { opcode, destination, left, right, constant } = instruction
  operand = if right == 0 {
    "{constant}"
  } else if constant == 0 {
    "r{right}"
  } else {
    "r{right}{if constant > 0 { "+" } else { "" }}{constant}"
  }

  opcode.mnemonic + match opcode.form {
    :move => " r{destination}, {operand}"
    :arithmetic => " r{destination}, r{left}, {operand}"
    :load => " r{destination}, [{operand}]"
    :store => " [{operand}], r{left}"
    :branch => " r{left}, r{right}, {constant}"
    :jump => " {constant}"
    :halt => ""
  }
}
