// Runs a program one instruction at a time. This defines the answer that every policy has to give.
import ./isa { Pc, Program, State }

// With a limit, it stops after that many instructions.
pub fn run(program: Program, limit: Size? = none) -> State {
  var state = program.initial_state(), pc: Pc = 0, completed = 0
  while pc < program.code.size and completed != limit {
    instruction = program.code[pc]
    left = state.registers[instruction.left]
    right = state.registers[instruction.right]
    pc += 1
    match instruction.opcode.form {
      :move | :arithmetic =>
        state.registers[instruction.destination] = instruction.compute(left, right)
      :load => state.registers[instruction.destination] = state.memory.read(instruction.span(right))
      :store => state.memory.write(instruction.span(right), left)
      :branch => if instruction.is_taken(left, right) { pc = instruction.constant }
      :jump => pc = instruction.constant
      :halt => pc = program.code.size
    }

    state.registers[0] = 0
    completed += 1
  }

  state
}
