// Turns assembly text into a program. README.md describes the language.
import ./isa { Form, Instruction, Opcode, Pc, Program, Register, max_code_size }
import ./memory { memory_size }

pub type Problem =
  | unknown_mnemonic(Text)
  | wrong_operands(Opcode)
  | bad_register(Text)
  | bad_constant(Text)
  | bad_address(Text)
  | bad_label(Text)
  | repeated_label(Text)
  | bad_target(Text)
  | bad_byte(Text)
  | data_outside_memory
  | too_many_instructions

pub data Mistake { line_number: Size, problem: Problem }

Mistake is Shown {
  fn text(self) -> Text {
    reason = match @problem {
      :unknown_mnemonic(word) => "there's no instruction called '{word}'"
      :wrong_operands(opcode) =>
        "expected something like '{opcode.mnemonic}{sample_operands(opcode.form)}'"
      :bad_register(word) => "expected a register from r0 to r15, but found '{word}'"
      :bad_constant(word) => "expected a signed 32-bit number, but found '{word}'"
      :bad_address(word) => "expected an address such as [r1+8], but found '{word}'"
      :bad_label(word) => "'{word}' can't be a label"
      :repeated_label(word) => "there's already a label called '{word}'"
      :bad_target(word) => "'{word}' isn't a label or the number of an instruction"
      :bad_byte(word) => "expected a byte from 0 to 255, but found '{word}'"
      :data_outside_memory => "expected an address, and then bytes that fit in memory from there"
      :too_many_instructions =>
        "a program can have {max_code_size.with_commas()} instructions at most"
    }

    "line {@line_number}: {reason}"
  }
}

table sample_operands(form: Form) -> Str {
  :move       => " r1, 5"
  :arithmetic => " r1, r2, r3"
  :load       => " r1, [r2+8]"
  :store      => " [r2+8], r1"
  :branch     => " r1, r2, label"
  :jump       => " label"
  :halt       => ""
}

// An instruction that can't be parsed until all of the labels are known.
type Statement { line_number: Size, mnemonic: Str, operands: Str }
type Targets { labels: Map<Text, Pc>, code_size: Size }

pub fn assemble(source: Str) -> Program {
  // Building a Program that couldn't be run would be a panic, so this rules that out too.
  claim never panics
  claim terminates

  var statements = List<Statement>(), labels = Map<Text, Pc>(), data = List<u8>()
  for index, line in source_lines(source) {
    {
      (uncommented, _) = line.cut(';')
      var rest = uncommented.trim()
      if rest.cut(':') is (label, some(after)) {
        define_label(edit labels, label.trim(), statements.size)
        rest = after.trim()
      }

      mnemonic = rest.words().first() else continue
      operands = rest[mnemonic.size..].trim()
      if mnemonic == ".data" {
        place_data(edit data, operands)
      } else {
        if statements.size == max_code_size { fail Problem.too_many_instructions }
        statements.push(Statement { line_number: index + 1, mnemonic, operands })
      }
    } catch problem {
      fail Mistake { line_number: index + 1, problem }
    }
  }

  targets = Targets { labels, code_size: statements.size }
  code = statements.map(statement => {
    parse_instruction(statement, targets) catch problem {
      fail Mistake { line_number: statement.line_number, problem }
    }
  })

  Program { code, data }
}

// A line ends at LF, CR LF or a CR alone. `Str.lines` only knows the first two.
fn source_lines(source: Str) -> List<Str> {
  if not source.has('\r') { return source.lines() }  // This saves a second list of the lines.

  var lines = List<Str>()
  for piece in source.lines() {
    for line in piece.split('\r') { lines.push(line) }
  }

  lines
}

fn define_label(edit labels: Map<Text, Pc>, name: Str, pc: Pc) {
  is_name = name.bytes.all(c => c.is_letter() or c.is_digit() or c == '_')
  if name.is_empty() or name[0].is_digit() or not is_name { fail Problem.bad_label(name) }
  if labels.has(name) { fail Problem.repeated_label(name) }
  labels[name] = pc
}

fn place_data(edit data: List<u8>, operands: Str) {
  words = operands.words().list()
  if words.size < 2 { fail Problem.data_outside_memory }
  start = parse_number(words[0]) else fail Problem.data_outside_memory
  bytes = words[1..].map(word => parse_byte(word) else fail Problem.bad_byte(word))
  if not 0 <= start <= memory_size - bytes.size { fail Problem.data_outside_memory }

  if data.size < start + bytes.size { data.grow_to(start + bytes.size, 0) }
  data[start..start + bytes.size].copy_from(bytes)
}

fn parse_instruction(statement: Statement, targets: Targets) -> Instruction {
  claim if succeeds { result.fits(targets.code_size) }

  opcode = Opcode.all.first_where(each => each.mnemonic == statement.mnemonic)
    else fail Problem.unknown_mnemonic(statement.mnemonic)
  operands = statement.operands.split(',').map(operand => operand.trim())
  match (opcode.form, operands[..]) {
    (:move, [to, from]) => Instruction {
      ..parse_operand(opcode, from),
      destination: parse_register(to),
    }
    (:arithmetic, [to, left, right]) => Instruction {
      ..parse_operand(opcode, right),
      destination: parse_register(to),
      left: parse_register(left),
    }
    (:load, [to, from]) => Instruction {
      ..parse_address(opcode, from),
      destination: parse_register(to),
    }
    (:store, [to, from]) => Instruction { ..parse_address(opcode, to), left: parse_register(from) }
    (:branch, [left, right, target]) => Instruction {
      opcode,
      left: parse_register(left),
      right: parse_register(right),
      constant: targets.find(target),
    }
    (:jump, [target]) if not target.is_empty() => Instruction {
      opcode,
      constant: targets.find(target),
    }
    (:halt, [""]) => Instruction { opcode }
    else => fail Problem.wrong_operands(opcode)
  }
}

// A target can't have a sign, which would make it look like a distance.
fn Targets.find(self, word: Str) -> i32 {
  pc = @labels.get(word) else parse_unsigned(word) else fail Problem.bad_target(word)
  if pc > @code_size { fail Problem.bad_target(word) }
  i32.of(pc) else fail Problem.bad_target(word)
}

fn parse_address(opcode: Opcode, text: Str) -> Instruction {
  inside = text.strip_prefix("[")?.strip_suffix("]") else fail Problem.bad_address(text)
  parse_operand(opcode, inside.trim())
}

// Reads "r1", "8", "r1+8" or "r1-8" into an instruction's right register and constant.
fn parse_operand(opcode: Opcode, text: Str) -> Instruction {
  if not text.starts_with("r") {
    return Instruction { opcode, constant: parse_constant(text) }
  }

  sign_at = text.bytes.find_where(c => c is '+' | '-')
    else return Instruction { opcode, right: parse_register(text) }
  Instruction {
    opcode,
    right: parse_register(text[..sign_at].trim()),
    constant: parse_constant(text[sign_at..]),
  }
}

fn parse_register(word: Str) -> Register {
  number = word.strip_prefix("r")?.parse_digits(10) else fail Problem.bad_register(word)
  if number >= isa.register_count { fail Problem.bad_register(word) }
  u8(number)
}

fn parse_constant(word: Str) -> i32 {
  number = parse_number(word) else fail Problem.bad_constant(word)
  i32.of(number) else fail Problem.bad_constant(word)
}

fn parse_byte(word: Str) -> u8? { u8.of(try parse_number(word)) }

// Reads a decimal or 0x number, which may have a sign.
fn parse_number(word: Str) -> Int? {
  is_negative = word.starts_with("-")
  digits = if is_negative or word.starts_with("+") { word[1..].trim() } else { word }
  magnitude = try parse_unsigned(digits)
  if is_negative { -magnitude } else { magnitude }
}

fn parse_unsigned(word: Str) -> Int? {
  if word.strip_prefix("0x") is some(hex) { hex.parse_digits(16) } else { word.parse_digits(10) }
}
