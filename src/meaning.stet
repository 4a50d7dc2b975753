// What a program means, for claims. This is never run, and is separate from the code that is.
import ./isa { Instruction, Program, State }
import ./memory { Address, Span, lane }

pub spec data Machine { state: State, pc: Int }

// Returns the machine when this many instructions have run, one at a time.
pub spec fn after(program: Program, count: Int) -> Machine {
  if count <= 0 { return Machine { state: program.initial_state(), pc: 0 } }
  next(program.code, after(program, count - 1))
}

pub spec fn next(code: [Instruction], machine: Machine) -> Machine {
  if not 0 <= machine.pc < code.size { return machine }
  instruction = code[machine.pc]
  State { registers, memory } = machine.state
  (left, right) = (registers[instruction.left], registers[instruction.right])
  form = instruction.opcode.form

  var state = machine.state
  if form == :store { state.memory = memory.written(instruction.span(right), left) }

  if instruction.destination != 0 and form is :move | :arithmetic | :load {
    state.registers[instruction.destination] = if form == :load {
      memory.read(instruction.span(right))
    } else {
      instruction.compute(left, right)
    }
  }

  jumps = form == :jump or (form == :branch and instruction.is_taken(left, right))
  pc = if form == :halt {
    code.size
  } else if jumps {
    Int(instruction.constant)
  } else {
    machine.pc + 1
  }

  Machine { state, pc }
}

// Whether a run is over after this many instructions, and no fewer.
pub spec fn stops_after(program: Program, limit: Size?, count: Int) -> Bool {
  can_reach(program, limit, count)
    and (after(program, count).pc == program.code.size or count == limit)
}

pub spec fn can_reach(program: Program, limit: Size?, count: Int) -> Bool {
  0 <= count <= (limit else count)
    and every earlier in 0..count { after(program, earlier).pc != program.code.size }
}

// Whether these are the registers and memory that the run ends with.
pub spec fn is_result(program: Program, limit: Size?, state: State) -> Bool {
  any count: Size {
    stops_after(program, limit, count) and state == after(program, count).state
  }
}

pub proof fn has_one_result(program: Program, limit: Size?, one: State, other: State) {
  require is_result(program, limit, one), is_result(program, limit, other)
  claim one == other
}

// Returns what the run's instruction of this number writes at an address, if anything.
pub spec fn byte_stored(program: Program, number: Int, address: Address) -> u8? {
  Machine { state, pc } = after(program, number)
  instruction = try program.code.get(pc)
  span = instruction.span(state.registers[instruction.right])
  if instruction.opcode.form != :store or not span.covers(address) { return none }
  lane(state.registers[instruction.left], span.offset_of(address))
}

// Returns the byte from the newest store to an address, of those that come before the instruction
// of this number. If there's none, it's the byte that memory began with.
pub spec fn newest_byte(program: Program, number: Int, address: Address) -> u8 {
  if number <= 0 { return program.data.get(address) else 0 }
  byte_stored(program, number - 1, address) else newest_byte(program, number - 1, address)
}

proof fn memory_has_the_newest_bytes(program: Program, number: Int, address: Address) {
  claim after(program, number).state.memory.bytes[address] == newest_byte(program, number, address)
}

// Returns the bytes that the run's instruction of this number touches, if it's a load.
pub spec fn span_loaded(program: Program, number: Int) -> Span? {
  Machine { state, pc } = after(program, number)
  instruction = try program.code.get(pc)
  if instruction.opcode.form == :load {
    instruction.span(state.registers[instruction.right])
  } else {
    none
  }
}

// Whether the run's instruction of this number is a load, and this is the value that it should get.
pub spec fn has_newest_bytes(program: Program, number: Int, value: u64) -> Bool {
  opaque
  span = span_loaded(program, number) else return false
  every i in 0..8 {
    lane(value, i)
      == if i < span.size { newest_byte(program, number, span.address_of(i)) } else { 0 }
  }
}

pub proof fn loads_have_the_newest_bytes(program: Program, number: Int) {
  claim if span_loaded(program, number) is some(span) {
    has_newest_bytes(program, number, after(program, number).state.memory.read(span))
  }

  prove every address: Address {
    after(program, number).state.memory.bytes[address] == newest_byte(program, number, address)
  } by {
    memory_has_the_newest_bytes(program, number, address)
  }
}
