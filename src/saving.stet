// Saves a program as bytecode, unless that could lose somebody's work. `refusal_to_write` is the
// whole decision.
part of main

fn save_bytecode(file: cli.FileOrDash, out: cli.File) {
  source = Source.new(file)
  bytes = bytecode.encode(read_program(file))
  {
    // The program has to have arrived by now, since whatever sends it may be filling --out too.
    if refusal_to_write(out.path(), source) is some(refusal) {
      fail Failure.bad_input(match refusal {
        :is_source => "--out would overwrite the program"
        :not_bytecode => "--out would overwrite {out.text()}, which isn't bytecode"
      })
    }

    io.save_or_print(out.path(), add => add(bytes))
  } catch io.Error(e) {
    fail Failure.output_lost("{e}")
  }
}

type Refusal = is_source | not_bytecode

// Returns why --out mustn't be written, or none if it may be. Each of the two reasons keeps a file
// that the other would lose:
// - A source may be bytecode itself, and then only knowing which file it is can keep it.
// - Nobody can tell which file a pipe comes from, so any file that could be assembly text is kept.
fn refusal_to_write(out: Path, source: Source) -> Refusal? {
  claim if succeeds and result is none {
    any io.stat(seen) returned found { seen == out and found?.kind != system.FileKind.file }
      or is_output_stream(out) returned true
      or is_empty_or_bytecode(out) returned true
  }

  if source.is_at(out) { return :is_source }

  // Writing to a new file, a pipe, a device or a standard stream replaces nothing.
  is_ordinary_file = io.stat(out)?.kind == system.FileKind.file
  if not is_ordinary_file or is_output_stream(out) { return none }

  if is_empty_or_bytecode(out) { none } else { :not_bytecode }
}

// The file that the program comes from, as far as anyone can tell.
type Source = named(Path) | redirected(system.Stat) | unknown

// This has to come before the program is read. Standard input only says what file it is until then.
fn Source.new(file: cli.FileOrDash) -> Source {
  if file.path() is some(path) { return :named(path) }
  if Stdin.stat_file() is :ok(input) { :redirected(input) } else { :unknown }
}

fn Source.is_at(self, path: Path) -> Bool {
  match self {
    :named(source) => io.is_same_file(source, path)
    :redirected(input) => io.stat(path) is some(found) and found.is_same_file(input)
    :unknown => false
  }
}

// These are written as streams, and never replaced, even if they're redirected to a file.
const stream_names: List<Text> = [
  "/dev/stdout", "/dev/fd/1", "/proc/self/fd/1", "/dev/stderr", "/dev/fd/2", "/proc/self/fd/2",
]

// This goes by the name and not by the file, since `-o p.s >> p.s` would still replace p.s.
fn is_output_stream(path: Path) -> Bool {
  if stream_names.has(path.display()) { return true }

  // Whatever can't be read as a link is judged as a file, which is the safe side.
  target = file_details.link_target(path) catch _ { return false }
  stream_names.has(target.utf8_lossy())
}

fn is_empty_or_bytecode(path: Path) -> Bool {
  claim never uses files except [files.read]
  claim every contents: List<u8> {
    if succeeds and io.holds(path.display(), contents) {
      result
        == (contents.size == 0
          or contents.starts_with("\x7fOV2")
          or contents.starts_with("\x7fOVT"))
    }
  }

  file = io.open(path)
  if file.read_exact(0, bytecode.magic_size) is some(start) { return bytecode.is_bytecode(start) }

  // That read gives none for any file that's too short. It takes a second to tell an empty file
  // from one of 1 to 3 bytes, which is kept.
  file.read_exact(0, 1) is none
}
