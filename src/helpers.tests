// Programs for the tests of several modules.
import ./isa { Instruction, Program }

// Makes a valid program from generated instructions, by clearing the fields that each one doesn't
// use and bringing its target into range.
pub fn valid_program(drafts: [Instruction], data: [u8]) -> Program {
  code = drafts.map(draft => {
    target = i32(Int(draft.constant).floor_mod(drafts.size + 1))
    match draft.opcode.form {
      :arithmetic => draft
      :move | :load => Instruction { ..draft, left: 0 }
      :store => Instruction { ..draft, destination: 0 }
      :branch => Instruction { ..draft, destination: 0, constant: target }
      :jump => Instruction { opcode: :jump, constant: target }
      :halt => Instruction { opcode: :halt }
    }
  })

  Program { code, data }
}
