// Runs a program one instruction at a time, so that each policy's answer can be checked as the
// command runs. meaning.stet defines the right answer, and this is proved to give it.
import ./count
import ./isa { Instruction, Pc, Program, State }
import ./meaning { Machine, after, can_reach, is_result, stops_after }

pub type Interpreter {
  code: [Instruction],
  program: ProofOnly<Program>,
  limit: Size?,
  pub readonly state: State,
  pub readonly pc: Pc = 0,
  pub readonly completed: Size = 0,
}
  claim @code == @program.code and @pc <= @code.size and @state.registers[0] == 0
  claim Machine { state: @state, pc: @pc } == after(@program, @completed)
  claim can_reach(@program, @limit, @completed)

// With a limit, it stops after that many instructions.
pub fn Interpreter.new(program: Program, limit: Size? = none) -> Interpreter {
  Interpreter {
    code: program.code,
    program: proof_only(program),
    limit,
    state: program.initial_state(),
  }
}

pub fn Interpreter.is_done(self) -> Bool { @pc == @code.size or @completed == @limit }

pub inline fn Interpreter.step(edit self) {
  proved require not @is_done()
  claim never panics except [count.overflowed]

  instruction = @code[@pc]
  left = @state.registers[instruction.left]
  right = @state.registers[instruction.right]
  @pc += 1
  match instruction.opcode.form {
    :move | :arithmetic =>
      @state.registers[instruction.destination] = instruction.compute(left, right)
    :load => @state.registers[instruction.destination] = @state.memory.read(instruction.span(right))
    :store => @state.memory.write(instruction.span(right), left)
    :branch => if instruction.is_taken(left, right) { @pc = instruction.constant }
    :jump => @pc = instruction.constant
    :halt => @pc = @code.size
  }

  @state.registers[0] = 0
  @completed = count.plus(@completed, 1)
}

pub fn run(program: Program, limit: Size? = none) -> State {
  claim is_result(program, limit, result)
  claim never panics except [count.overflowed]

  var interpreter = Interpreter.new(program, limit)
  while not interpreter.is_done() { interpreter.step() }
  prove stops_after(program, limit, interpreter.completed)
  interpreter.state
}
