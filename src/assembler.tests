import ./in_order

fn only_instruction(line: Str) -> Instruction {
  [instruction] = assemble(line).code else panic("expected one instruction")
  instruction
}

fn complaint(source: Str) -> Text {
  _ = assemble(source) catch mistake { return "{mistake}" }
  "accepted"
}

test "each form of instruction" {
  expect only_instruction("set r1, -0x10")
    == Instruction { opcode: :set, destination: 1, constant: -16 }
  expect only_instruction("mul r1,r2,r15")
    == Instruction { opcode: :multiply, destination: 1, left: 2, right: 15 }
  expect only_instruction("ld4\tr1, [ r2 - 8 ]")
    == Instruction { opcode: :load4, destination: 1, right: 2, constant: -8 }
  expect only_instruction("st1 [64], r3") == Instruction { opcode: :store1, left: 3, constant: 64 }
  expect only_instruction("top: blt r1, r2, top")
    == Instruction { opcode: :if_less, left: 1, right: 2 }
  expect only_instruction("jmp end\nend:") == Instruction { opcode: :jump, constant: 1 }
  expect only_instruction("; note: nothing\r\n\n halt ; here") == Instruction { opcode: :halt }
}

test "data may come in any order, and reach the last address" {
  expect assemble(".data 3 7 8\n.data 0 0xff\n.data 4 9").data == [255, 0, 0, 7, 9]
  expect assemble(".data 0xffff 1").data.size == memory_size
}

test "an assembled program runs" {
  source = """
    .data 0 5
          ld1 r1, [0]
          set r2, 1
    next: mul r2, r2, r1
          sub r1, r1, 1
          bne r1, r0, next
    """
  expect in_order.run(assemble(source)).registers[2] == 120
}

test "a mistake is reported with its line" {
  expect complaint("halt\n\nnop") == "line 3: there's no instruction called 'nop'"
  expect complaint("ld8 r1") == "line 1: expected something like 'ld8 r1, [r2+8]'"
  expect complaint("halt r1") == "line 1: expected something like 'halt'"
  expect complaint("jmp") == "line 1: expected something like 'jmp label'"
  expect complaint("set r16, 1") == "line 1: expected a register from r0 to r15, but found 'r16'"
  expect complaint("set r1, 0x80000000")
    == "line 1: expected a signed 32-bit number, but found '0x80000000'"
  expect complaint("st1 r1, r2") == "line 1: expected an address such as [r1+8], but found 'r1'"
  expect complaint("9a: halt") == "line 1: '9a' can't be a label"
  expect complaint("a:\na:") == "line 2: there's already a label called 'a'"
  expect complaint("jmp away") == "line 1: 'away' isn't a label or the number of an instruction"
  expect assemble(each("jmp 2", "jmp -1")) fails Mistake { problem: :bad_target(_), .. }
  expect complaint(".data 0 256") == "line 1: expected a byte from 0 to 255, but found '256'"
  expect assemble(
    each(".data", ".data 5", ".data x 1", ".data -1 1", ".data 0xffff 1 2")
  ) fails Mistake { problem: :data_outside_memory, .. }
}

type Position = Int where 0 <= it <= 20

test "a target is a label or a position, and never has a sign" (target: Position, size: Position) {
  opcode = each(Opcode.all.filter(opcode => opcode.form is :branch | :jump))
  start = "{opcode.mnemonic}{if opcode.form == :branch { " r1, r2," } else { "" }}"
  rest = "halt\n".repeat(size)
  for (plain, pc) in [
    ("{target}", target),
    ("0{target}", target),
    ("0x{target.hex(1)}", target),
    ("top", 0),
  ] {
    for sign in ["", "+", "-", "+ ", "-\t", "++", "-+"] {
      word = "{sign}{plain}"
      source = "top:\n{start} {word}\n{rest}"
      if sign.is_empty() and pc <= size + 1 {
        expect assemble(source).code[0].constant == pc
      } else {
        expect complaint(source) == "line 2: '{word}' isn't a label or the number of an instruction"
      }
    }
  }
}

table Ending      | text: Str {
  line_feed       | "\n"
  carriage_return | "\r"
  both            | "\r\n"
}

table SampleLine | text: Str {
  empty          | ""
  comment        | "; note"
  instruction    | "set r1, 1"
  commented      | " jmp end ; note "
  bytes          | ".data 2 7"
}

test "line endings change neither the program nor a mistake's line" (
  lines: List<(SampleLine, Ending)>,
  last_ending: Ending?,
) {
  var mixed = "", plain = "", line_number = 1
  for (line, ending) in lines {
    piece = line.text + ending.text
    completes_an_ending = mixed.ends_with("\r") and piece == "\n"
    mixed.add(piece)
    if not completes_an_ending {
      plain.add("{line.text}\n")
      line_number += 1
    }
  }

  tail = last_ending?.text else ""
  expect assemble("{mixed}end: halt{tail}") == assemble("{plain}end: halt")

  // The first is found as the lines are read, and the second once all the labels are known.
  expect complaint("{mixed}end: .data 0 x{tail}")
    == "line {line_number}: expected a byte from 0 to 255, but found 'x'"
  expect complaint("{mixed}end: nop{tail}")
    == "line {line_number}: there's no instruction called 'nop'"
}

test "damaged text is refused, or else gives a valid program" (edits: List<(u8, Char?)>) {
  var chars =
    ".data 8 1 2\na: ld2 r1, [r2+4] ; b\nst8 [-1], r1\nadd r3, r3, 0x1\nbge r1, r3, a".char_list()
  for (position, replacement) in edits.first_items(3) {
    at = Int(position) % chars.size
    if replacement is some(char) { chars[at] = char } else { _ = chars.remove(at) }
  }

  program = assemble(chars.map(char => "{char}").join("")) catch _ { return }
  expect program.code.all(instruction => instruction.fits(program.code.size))
}
