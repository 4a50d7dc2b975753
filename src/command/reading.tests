// Which text and bytecode the commands take for a program, and which they refuse.
import server/scenarios { CommandResult, read_file_bytes, run_command, write_file }
import /src/bytecode
import /src/helpers { valid_program }
import /src/isa
import /src/main { one_bytecode, refusal, with_tool }

// Two instructions and two bytes of data, as each version of the bytecode has them.
const body: [u8] = [17, 0, 5, 3, 32, 0, 0, 0, 21, 0, 1, 2, 0, 0, 0, 0, 7, 9]
const sample: List<u8> = concat(["\x7fOV2", [u8(2), 0, 0, 0, 2, 0, 0, 0], body])
const version_1_sample: List<u8> = concat(["\x7fOVT", [u8(2), 0, 0, 0], body])

test "bytecode, text and standard input give the same program" with scenarios {
  with_tool(() => {
    listed = CommandResult { stdout: "set r1, 1                    ; 0\n" }
    expect run_command("assemble one.s -o one.bin") == CommandResult {}
    expect run_command("list one.bin") == listed
    expect run_command("list one.s") == listed
    expect run_command("list -", input: "set r1, 1") == listed
  })
}

test "bytecode of either version is read" with scenarios {
  with_tool(() => {
    write_file("p.bin", each(sample, version_1_sample))
    expect run_command("list p.bin") == CommandResult {
      stdout: """
        st2 [r3+0x20], r5            ; 0
        bne r1, r2, 0                ; 1
        .data 0x0000 0x07 0x09

        """,
    }
  })
}

test "a program that can't be read is refused" with scenarios {
  with_tool(() => {
    write_file("noise", [u8(0xff), 0xfe])
    expect run_command("list x") == refusal("\"x\": no such file or folder")
    expect run_command("list noise") == refusal("noise: this isn't bytecode or text")
    expect run_command("list -", input: "nop")
      == refusal("-: line 1: there's no instruction called 'nop'")
  })
}

test "blank lines and comments are a program, and so is their bytecode" with scenarios {
  with_tool(() => {
    write_file("idle.s", each("\n", " ", "; c", "\u{feff}"))
    expect run_command("assemble idle.s -o idle.bin") == CommandResult {}
    for program in ["idle.s", "idle.bin"] {
      expect run_command("run {program}").stdout.contains("ended after 0 instructions.")
      expect run_command("list {program}") == CommandResult {}
    }
  })
}

test "a carriage return alone ends a line" with scenarios {
  with_tool(() => {
    expect run_command("run -", input: "; c\rset r1, 1\rset r2, 2\r") == CommandResult {
      stdout: """
                                 wait  never-wait  learn
        cycles                      4           4      4
        instructions per cycle   0.50        0.50   0.50
        needed waits                0           0      0
          cycles held               0           0      0
        needless waits              0           0      0
          cycles held               0           0      0
        collisions                  0           0      0
          instructions canceled     0           0      0
        mispredicted branches       0           0      0
          instructions canceled     0           0      0
        canceled stores             0           0      0

        The program ended after 2 instructions.
        All three policies left the same registers and memory.
        r1  0x0000000000000001  1
        r2  0x0000000000000002  2

        """,
    }
  })
}

test "an error's line counts every kind of line ending" with scenarios {
  with_tool(() => {
    expect run_command("worth -", input: "; c\r\nset r1, 1\r\rhalt\nld1 r16, [0]\n")
      == refusal("-: line 5: expected a register from r0 to r15, but found 'r16'")
  })
}

test "a branch to +2 is refused" with scenarios {
  with_tool(() => {
    expect run_command("list -", input: "set r1, 1\nset r2, 2\nbeq r1, r1, +2\nset r3, 3\nhalt\n")
      == refusal("-: line 3: '+2' isn't a label or the number of an instruction")
  })
}

const commands: List<Text> = [
  "run --limit 9",
  "worth --limit 9",
  "trace --limit 9",
  "list",
  "assemble -o good.bin",
  "assemble -o new.bin",
]

// Cuts the bytecode to each size, and gives it to each command as a file and as standard input.
// None may take it, print anything or change a file.
fn expect_cuts_are_refused(whole: [u8], sizes: [Int]) {
  (command, program) = (each(commands), each("cut.bin", "-"))
  write_file("good.bin", one_bytecode)
  for size in sizes {
    reason = match size {
      0 => "the program is empty"

      // That's too little to be recognized as bytecode, so it's refused as text.
      1..=3 => "line 1: there's no instruction called '\\x7f{"OV".first_bytes(size - 1)}'"
      else => "the bytecode is cut short"
    }

    write_file("cut.bin", whole[..size])
    expect run_command("{command} {program}", input: whole[..size])
      == refusal("{program}: {reason}")
    expect read_file_bytes("good.bin") == one_bytecode and read_file_bytes("new.bin") is none
  }
}

test "every cut of a small program's bytecode is refused, in either version" with scenarios {
  with_tool(() => {
    write_file("word.s", ".data 0 1 2 3 4 5 6 7 8\nld8 r1, [0]\n")
    expect run_command("assemble word.s -o word.bin") == CommandResult {}
    word = read_file_bytes("word.bin") else panic("it was saved")
    whole = each(word, sample, concat(["\x7fOVT", [u8(0), 0, 0, 0]]))
    expect_cuts_are_refused(whole, List.filled_by(whole.size, size => size))
  })
}

test "no command takes bytecode that has lost any part of its end, or all of itself" (
  drafts: List<isa.Instruction>,
  data: List<u8>,
  cut: u16,
) with scenarios {
  whole = bytecode.encode(valid_program(drafts, data))
  with_tool(() => expect_cuts_are_refused(whole, [0, Int(cut) % whole.size]))
}

test "two files of bytecode that are joined aren't taken for one" with scenarios {
  with_tool(() => {
    expect run_command("assemble one.s -o one.bin") == CommandResult {}
    whole = read_file_bytes("one.bin") else panic("it was saved")
    write_file("two.bin", concat([whole, whole]))
    expect run_command("list two.bin") == refusal("two.bin: the bytecode has bytes after its end")
  })
}
