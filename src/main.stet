// overtake COMMAND PROGRAM
//
// Exits with 2 for a wrong option, a program that can't be read or an --out that's refused, and
// with 3 if output was lost or --out couldn't be looked at. README.md has the runtime's own codes.
part saving

import cli
import file_details
import io
import system
import ./assembler
import ./bytecode
import ./checked_trace
import ./comparison
import ./ideal_list
import ./isa { Program }
import ./learned_pairs { Patience }
import ./listing
import ./pipeline { Capacity, Design, Penalty }
import ./policy { MaxWait, Policy }
import ./report
import ./trace
import ./worth
import ./worth_report { worth_report }

// No file is changed but by a save, and none is saved without a look at what it would replace.
// These are here, and not in saving.stet, so that they cover the whole command.
claim never uses files except [files.read, io.save_or_print]

claim before io.save_or_print(out, _) {
  out is some(path) and last refusal_to_write(path) returned none
}

// Emulates a processor whose loads may overtake earlier stores.
// A PROGRAM is a file of bytecode or assembly text, or - for standard input.
type Command =
  | run(program: cli.FileOrDash, RunOptions)  // compare the three policies
  | worth(program: cli.FileOrDash, WorthOptions)  // say what each load really costs
  | trace(program: cli.FileOrDash, TraceOptions)  // follow one policy, an instruction at a time
  | assemble(program: cli.FileOrDash, AssembleOptions)  // write a program as bytecode
  | list(program: cli.FileOrDash)  // print a program as assembly text

const usual = Design {}

data MachineOptions {
  window: Capacity = usual.window,      // instructions in flight
  width: Capacity = usual.width,        // instructions fetched, started and retired per cycle
  penalty: Penalty = usual.penalty,     // cycles until fetching resumes after a cancellation
  patience: Patience = usual.patience,  // needless waits in a row until a pair is forgotten
  max_wait: MaxWait?,                   // cycles until a load that the policy holds gives up
  limit: Size?,                         // stop after N instructions
  ideal: Text?,                         // loads that never guess: all, or positions such as 2,11
}

data RunOptions {
  machine: MachineOptions,
  top: Size = 5,  // pairs to list in each table
  memory: Bool,   // print the final memory too
}

data WorthOptions {
  machine: MachineOptions,
  top: Size = 5,  // loads to list for each policy
}

data TraceOptions {
  machine: MachineOptions,
  policy: Policy = :learn,  // when loads wait
}

data AssembleOptions {
  out: cli.File,  // where to write it
}

Command is cli.Cli
MachineOptions is cli.Cli { ideal as "--ideal LIST" }
RunOptions is cli.Cli
WorthOptions is cli.Cli
TraceOptions is cli.Cli { policy as "--policy" }
AssembleOptions is cli.Cli { out as "-o --out" }

fn MachineOptions.design(self, program: Program) -> Design {
  design = Design {
    window: @window,
    width: @width,
    penalty: @penalty,
    patience: @patience,
    max_wait: @max_wait,
  }

  list = @ideal else return design
  ideal = ideal_list.parse(list, program) catch e { fail Failure.bad_input("--ideal: {e}") }
  Design { ..design, ideal }
}

// The ways that a command can fail. Each one holds the message for the user.
type Failure = bad_input(Text) | output_lost(Text)

fn read_program(file: cli.FileOrDash) -> Program {
  // A failed pipe or a file that's cut to nothing is never taken for a program.
  claim if succeeds {
    any io.Reader.read_all(_, _) returned input { input.size > 0 }
  }

  bytes = io.reader_or_stdin(file.path()).read_all() catch e { fail Failure.bad_input("{e}") }
  if bytes.is_empty() {
    fail Failure.bad_input("{file.text()}: the program is empty")
  }

  if bytecode.is_bytecode(bytes) {
    return bytecode.decode(bytes) catch e { fail Failure.bad_input("{file.text()}: {e}") }
  }

  source = bytes.utf8() else fail Failure.bad_input("{file.text()}: this isn't bytecode or text")
  assembler.assemble(source) catch e { fail Failure.bad_input("{file.text()}: {e}") }
}

fn print(text: Str) {
  io.with_stdout(add => add(text)) catch e { fail Failure.output_lost("{e}") }
}

fn print_comparison(program: Program, options: RunOptions) {
  runs = comparison.compare(program, options.machine.design(program), options.machine.limit)
  print(report.report(program.code, runs, options.top))
  if options.memory { print(listing.memory_dump(runs[0].state.memory)) }
}

fn print_worth(program: Program, options: WorthOptions) {
  (design, limit) = (options.machine.design(program), options.machine.limit)
  print(worth_report(program.code, worth.assess(program, design, limit, options.top)))
}

fn print_trace(program: Program, options: TraceOptions) {
  (design, limit) = (options.machine.design(program), options.machine.limit)
  io.with_stdout(add => {
    add(trace.heading)
    checked_trace.follow(program, options.policy, design, limit, event => {
      add(trace.line(program.code, event))
    })
  }) catch e {
    fail Failure.output_lost("{e}")
  }
}

fn perform(command: Command) {
  match command {
    :run(file, options) => print_comparison(read_program(file), options)
    :worth(file, options) => print_worth(read_program(file), options)
    :trace(file, options) => print_trace(read_program(file), options)
    :assemble(file, options) => save_bytecode(file, options.out)
    :list(file) => print(listing.listing(read_program(file)))
  }
}

// Prints the message on standard error, with any control characters escaped, and returns the code.
fn report_error(exit_code: u8, message: Str) -> u8 {
  io.report(exit_code, "overtake: {system.unquoted_line(message)}")
}

fn main() -> u8 {
  command = cli.read<Command>("overtake") catch e { return cli.report(e) }
  perform(command) catch failure {
    return match failure {
      :bad_input(message) => report_error(2, message)
      :output_lost(message) => report_error(3, message)
    }
  }

  0
}
