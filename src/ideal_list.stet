// Reads the value of --ideal: the word `all`, or loads' positions with commas between them.
import ./isa { Pc, Program }

// Each holds the text as it was given.
pub type Problem = malformed(list: Text) | no_load(position: Text)

Problem is Shown {
  fn text(self) -> Text {
    match self {
      :malformed(list) => "'{list}' isn't 'all', or positions that are separated by commas"
      :no_load(position) => "there's no load at position {position}"
    }
  }
}

pub fn parse(list: Str, program: Program) -> Set<Pc> {
  claim if succeeds {
    every pc in result {
      pc < program.code.size and program.code[pc].opcode.form == :load
    }
  }

  claim never panics

  if list == "all" { return program.loads() }
  if list.split(',').any(item => item.is_empty() or not item.bytes.all(byte => byte.is_digit())) {
    fail Problem.malformed(list)
  }

  var loads = Set<Pc>()
  for item in list.split(',') {
    // A number that's too large to read is past the end of any program.
    position = item.parse_digits(10) else fail Problem.no_load(item)
    if not program.has_load_at(position) { fail Problem.no_load(item) }
    loads.add(position)
  }

  loads
}
