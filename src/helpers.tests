// Programs for the tests of several modules.
import random
import ./assembler { assemble }
import ./isa { Instruction, Pc, Program }

// Makes a valid program from generated instructions, by clearing the fields that each one doesn't
// use and bringing its target into range.
pub fn valid_program(drafts: [Instruction], data: [u8]) -> Program {
  code = drafts.map(draft => {
    target = i32(Int(draft.constant).floor_mod(drafts.size + 1))
    match draft.opcode.form {
      :arithmetic => draft
      :move | :load => Instruction { ..draft, left: 0 }
      :store => Instruction { ..draft, destination: 0 }
      :branch => Instruction { ..draft, destination: 0, constant: target }
      :jump => Instruction { opcode: :jump, constant: target }
      :halt => Instruction { opcode: :halt }
    }
  })

  Program { code, data }
}

// Picks about half of a program's loads.
pub fn some_loads(program: Program, seed: u64) -> Set<Pc> {
  var rng = random.new(seed)
  program.loads().filter(_ => rng.chance(0.5))
}

// Makes an endless loop in which loads and stores keep overlapping. Their addresses are within a
// few bytes of the end of memory, and come from registers that are ready early or late.
pub fn crowded_program(seed: u64) -> Program {
  var rng = random.new(seed), lines = List<Text>()
  size = rng.between(4, 40)
  spread = 1 << rng.between(1, 5)
  for pc in 0..size {
    (a, b, c) = (rng.below(5), rng.below(5), rng.below(5))  // These registers hold any value.
    pointer = rng.between(5, 7)                             // These hold small ones.
    address = "[r{if rng.chance(0.4) { 0 } else { pointer }}-{rng.below(8)}]"
    target = if rng.chance(0.9) { min(pc + rng.between(1, 5), size) } else { rng.below(size) }
    lines.push(match rng.below(16) {
      0..=3 => "ld{1 << rng.below(4)} r{a}, {address}"
      4..=7 => "st{1 << rng.below(4)} {address}, r{a}"
      8 => "rem r{pointer}, r{a}, {spread}"
      9 => "and r{pointer}, r{a}, {spread - 1}"
      10 => "{["mul", "div"][rng.below(2)]} r{a}, r{b}, r{c}+{rng.below(1 << 30)}"
      11 | 12 =>
        "{["add", "sub", "xor", "shr"][rng.below(4)]} r{a}, r{b}, r{c}+{rng.below(1 << 30)}"
      13 | 14 => "rem r{pointer}, r9, {spread + 1}"
      else => "{["beq", "bne", "blt", "bge"][rng.below(4)]} r{a}, r{b}, {target}"
    })
  }

  endless_loop(lines, rng.bytes(48))
}

// Makes an endless loop in which a load that goes too early sends others astray. Each block stores
// a pointer at 8 or 9 very late, stores near 0 a little sooner, and then follows a pointer.
pub fn chasing_program(seed: u64) -> Program {
  var rng = random.new(seed), lines = List<Text>()
  for block in 0..rng.between(1, 4) {
    lines.push("""
      shr r4, r9, {rng.below(8)}
      and r2, r4, 3
      rem r1, r4, {rng.between(1, 2)}
      st1 [r1+8], r2
      mul r1, r4, r9
      mul r1, r1, {rng.between(1, 9)}
      shr r1, r1, 20
      and r1, r1, 3
      st{rng.between(1, 2)} [r1], r{rng.between(1, 3)}
      ld1 r2, [{rng.between(8, 9)}]
      ld1 r3, [r2]
      """)
    lines.append(match rng.below(3) {
      0 => ["st1 [r2], r3", "ld{2 << rng.below(3)} r7, [r3-{rng.below(3)}]"]
      1 => ["blt r2, r3, after{block}", "st1 [r3], r1", "after{block}:"]
      else => []
    })
  }

  endless_loop(lines, rng.bytes(10).map(byte => byte % 4))
}

// The other registers tend to settle, so r9 gets a new random number in each round.
fn endless_loop(take lines: List<Text>, take data: List<u8>) -> Program {
  lines.append(["mul r8, r8, 1103515245", "add r8, r8, 12345", "shr r9, r8, 16", "jmp 0"])
  program = assemble(lines.join("\n")) catch e { panic("{e}") }
  Program { ..program, data }
}
