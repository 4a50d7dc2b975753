// The invented machine's instructions, and what each one computes.
import ./memory { AccessSize, Memory, Span, memory_size }

pub const register_count = 16

// r0 always reads as 0, and a write to it is dropped.
pub type Register = u8 where it < register_count
pub type Registers = [u64; register_count]

// Which fields of an instruction are used. Its "operand" is the right register plus the constant.
pub type Form =
  | move        // destination = operand
  | arithmetic  // destination = left, combined with the operand
  | load        // destination = the bytes at the operand's address
  | store       // the bytes at the operand's address = left
  | branch      // go to instruction number `constant`, if left and right compare as the opcode says
  | jump        // go to instruction number `constant`
  | halt

// A row's position is its number in bytecode, so add new rows at the end. The latency is how many
// cycles the instruction spends executing. For a load or a store, that only works out the address.
pub table Opcode | mnemonic: Str | form: Form  | latency: Size | size: AccessSize {
  halt           | "halt"        | :halt       | 1             | 8
  set            | "set"         | :move       | 1             | 8
  add            | "add"         | :arithmetic | 1             | 8
  subtract       | "sub"         | :arithmetic | 1             | 8
  bit_and        | "and"         | :arithmetic | 1             | 8
  bit_or         | "or"          | :arithmetic | 1             | 8
  bit_xor        | "xor"         | :arithmetic | 1             | 8
  shift_left     | "shl"         | :arithmetic | 1             | 8
  shift_right    | "shr"         | :arithmetic | 1             | 8
  multiply       | "mul"         | :arithmetic | 4             | 8
  divide         | "div"         | :arithmetic | 20            | 8
  remainder      | "rem"         | :arithmetic | 20            | 8
  load1          | "ld1"         | :load       | 1             | 1
  load2          | "ld2"         | :load       | 1             | 2
  load4          | "ld4"         | :load       | 1             | 4
  load8          | "ld8"         | :load       | 1             | 8
  store1         | "st1"         | :store      | 1             | 1
  store2         | "st2"         | :store      | 1             | 2
  store4         | "st4"         | :store      | 1             | 4
  store8         | "st8"         | :store      | 1             | 8
  if_equal       | "beq"         | :branch     | 1             | 8
  if_not_equal   | "bne"         | :branch     | 1             | 8
  if_less        | "blt"         | :branch     | 1             | 8
  if_not_less    | "bge"         | :branch     | 1             | 8
  jump           | "jmp"         | :jump       | 1             | 8
}

pub data Instruction {
  opcode: Opcode,
  destination: Register = 0,
  left: Register = 0,
  right: Register = 0,
  constant: i32 = 0,
}

// An instruction's position in its program. The one just past the last instruction ends the run.
pub type Pc = Size

// Bytecode has four bytes for the number of instructions.
pub const max_code_size = (1 << 32) - 1

// `data` is how memory begins.
pub data Program { code: List<Instruction>, data: List<u8> = [] }
  where code.size <= max_code_size
    and data.size <= memory_size
    and every instruction in code { instruction.fits(code.size) }

// All that a program can see of the machine.
pub data State { registers: Registers, memory: Memory }

pub fn Program.initial_state(self) -> State {
  State { registers: [u64(0); register_count], memory: Memory.new(@data) }
}

pub fn Program.has_load_at(self, pc: Int) -> Bool { @code.get(pc)?.opcode.form == Form.load }

// Returns the positions of all the loads.
pub fn Program.loads(self) -> Set<Pc> {
  claim every pc: Pc {
    result.has(pc) == (pc < @code.size and @code[pc].opcode.form == :load)
  }

  var loads = Set<Pc>()
  for pc in 0..@code.size {
    if @has_load_at(pc) { loads.add(pc) }
  }

  loads
}

// Whether the instruction can be part of a program of this size. The fields that it doesn't use
// have to be zero, so that it never seems to read or write a register that it doesn't.
pub fn Instruction.fits(self, code_size: Size) -> Bool {
  has_target = 0 <= @constant <= code_size
  match @opcode.form {
    :arithmetic => true
    :move | :load => @left == 0
    :store => @destination == 0
    :branch => @destination == 0 and has_target
    :jump => @destination == 0 and @left == 0 and @right == 0 and has_target
    :halt => self == Instruction { opcode: :halt }
  }
}

pub fn Instruction.operand(self, right: u64) -> u64 { right +% u64.wrap(@constant) }

// Returns the bytes that a load or a store touches.
pub fn Instruction.span(self, right: u64) -> Span {
  Span { address: u16.wrap(@operand(right)), size: @opcode.size }
}

// Returns the result of a move or of arithmetic, given the values of the two registers.
pub inline fn Instruction.compute(self, left: u64, right: u64) -> u64 {
  proved require @opcode.form is :move | :arithmetic
  claim never panics

  operand = @operand(right)
  match @opcode {
    :set => operand
    :add => left +% operand
    :subtract => left -% operand
    :bit_and => left & operand
    :bit_or => left | operand
    :bit_xor => left ^ operand
    :shift_left => left <<% Int(operand % 64)
    :shift_right => left >> Int(operand % 64)
    :multiply => left *% operand

    // Dividing by zero can't be a fault, since it may happen on a path that's later canceled.
    :divide => if operand == 0 { u64.max_value() } else { left / operand }
    :remainder => if operand == 0 { left } else { left % operand }
    else => panic("only a move or arithmetic computes a value")
  }
}

// Whether a branch is taken, given the values of the two registers.
pub inline fn Instruction.is_taken(self, left: u64, right: u64) -> Bool {
  proved require @opcode.form == :branch
  claim never panics

  match @opcode {
    :if_equal => left == right
    :if_not_equal => left != right
    :if_less => Int.wrap(left) < Int.wrap(right)
    :if_not_less => Int.wrap(left) >= Int.wrap(right)
    else => panic("only a branch has a condition")
  }
}
