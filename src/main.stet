// overtake COMMAND PROGRAM
//
// Exits with 2 for a wrong option or a program that can't be read, and with 3 if output was lost.
import cli
import io
import system
import ./assembler
import ./bytecode
import ./isa { Program }
import ./listing

// Emulates a processor whose loads may overtake earlier stores.
// A PROGRAM is a file of bytecode or assembly text, or - for standard input.
type Command =
  | assemble(program: cli.FileOrDash, AssembleOptions)  // write a program as bytecode
  | list(program: cli.FileOrDash)                       // print a program as assembly text

data AssembleOptions {
  out: cli.File,  // where to write it
}

Command is cli.Cli
AssembleOptions is cli.Cli { out as "-o --out" }

// The ways that a command can fail. Each one holds the message for the user.
type Failure = bad_input(Text) | output_lost(Text)

fn read_program(file: cli.FileOrDash) -> Program {
  bytes = io.reader_or_stdin(file.path()).read_all() catch e { fail Failure.bad_input("{e}") }
  if bytecode.is_bytecode(bytes) {
    return bytecode.decode(bytes) catch e { fail Failure.bad_input("{file.text()}: {e}") }
  }

  source = bytes.utf8() else fail Failure.bad_input("{file.text()}: this isn't bytecode or text")
  assembler.assemble(source) catch e { fail Failure.bad_input("{file.text()}: {e}") }
}

fn print(text: Str) {
  io.with_stdout(add => add(text)) catch e { fail Failure.output_lost("{e}") }
}

fn save_bytecode(file: cli.FileOrDash, out: cli.File) {
  bytes = bytecode.encode(read_program(file))
  {
    if file.path() is some(source) and io.is_same_file(source, out.path()) {
      fail Failure.bad_input("--out would overwrite the program")
    }

    io.save_or_print(out.path(), add => add(bytes))
  } catch io.Error(e) {
    fail Failure.output_lost("{e}")
  }
}

fn perform(command: Command) {
  match command {
    :assemble(file, options) => save_bytecode(file, options.out)
    :list(file) => print(listing.listing(read_program(file)))
  }
}

// Prints the message on standard error, with any control characters escaped, and returns the code.
fn report_error(exit_code: u8, message: Str) -> u8 {
  io.report(exit_code, "overtake: {system.unquoted_line(message)}")
}

fn main() -> u8 {
  command = cli.read<Command>("overtake") catch e { return cli.report(e) }
  perform(command) catch failure {
    return match failure {
      :bad_input(message) => report_error(2, message)
      :output_lost(message) => report_error(3, message)
    }
  }

  0
}
