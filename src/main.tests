// The tests of the whole command run the real main on a simulated machine. This file has the
// helpers that they share, and the tests of options and exit codes. Saving is in saving.tests, and
// each other subject has a file in command/.
import server/scenarios { CommandResult, run_command, start_command, write_file }

pub const histogram: [u8] = embed "../examples/histogram.s"
const mailbox: [u8] = embed "../examples/mailbox.s"
const readme: [u8] = embed "../README.md"

// The load at 3 is beside the slow store at 2, and the load at 4 is inside it.
pub const two_loads = "set r2, -1\ndiv r1, r0, 1\nst4 [r1+8], r2\nld1 r3, [12]\nld2 r4, [11]\n"

// What one.s assembles to.
pub const one_bytecode: List<u8> =
  concat(["\x7fOV2", [u8(1), 0, 0, 0, 0, 0, 0, 0], [u8(1), 1, 0, 0, 1, 0, 0, 0]])

// Runs a scene on a machine whose only file is one.s.
pub fn with_tool(scene: fn()) {
  scenarios.run(main, autostart: false, files: [("one.s", "set r1, 1\n")], scene)
}

pub fn refusal(message: Str) -> CommandResult {
  CommandResult { exit_code: 2, stderr: "overtake: {message}\n" }
}

// Returns what a command prints for the first 500 instructions of the mailbox example.
pub fn mailbox_report(command: Str, options: Str) -> Text {
  run_command("{command} - --limit 500 {options}".trim(), input: mailbox).stdout
}

// Returns the three numbers in the row of cycles that `run` prints for those.
pub fn mailbox_cycles(options: Str) -> List<Int> {
  row = mailbox_report("run", options).lines()[1].replace(",", "")
  row.words().filter_map(word => word.to_int())
}

test "README.md shows all that its main example prints" with scenarios {
  with_tool(() => {
    printed = run_command("run -", input: mailbox).stdout
    expect readme.contains("run examples/mailbox.s\n\n```text\n{printed}```\n")
  })
}

test "learning beats both of the others on the mailbox, and the options change the machine"
    with scenarios {
  with_tool(() => {
    usual_cycles = mailbox_cycles("")
    expect usual_cycles[2] < min(usual_cycles[0], usual_cycles[1])
    expect mailbox_cycles("--penalty 30")[1] > usual_cycles[1]
    expect mailbox_cycles("--width 1")[2] >= 500
    expect mailbox_cycles("--window 1")
      .all(count => count == mailbox_cycles("--window 1")[0] and count > 1500)
  })
}

test "a program may do nothing or be endless, but the machine has to be possible" with scenarios {
  with_tool(() => {
    expect run_command("run -", input: "\n").stdout.contains("ended after 0 instructions.")
    expect run_command("run - --limit 1", input: "jmp 0").stdout
      .contains("The limit stopped the program after 1 instruction.")
    for option in ["--window 0", "--window 65", "--width 0", "--patience 0", "--limit -1"] {
      expect run_command("run one.s {option}").exit_code == 2
    }
  })
}

test "if an option is repeated, the last one wins, even --ideal" with scenarios {
  with_tool(() => {
    source = """
      div r1, r0, 1
      st1 [r1], r0
      ld1 r2, [1]
      ld1 r3, [2]
      ld1 r4, [3]
      ld1 r5, [4]
      """
    expect run_command("run - --ideal 3 --ideal 2 --top 1", input: source) == CommandResult {
      stdout: """
                                 wait  never-wait  learn
        cycles                     27          25     25
        instructions per cycle   0.22        0.24   0.24
        needed waits                0           0      0
          cycles held               0           0      0
        needless waits              3           0      0
          cycles held              58           0      0
        collisions                  0           0      0
          instructions canceled     0           0      0
        mispredicted branches       0           0      0
          instructions canceled     0           0      0
        canceled stores             0           0      0

        wait: needless waits
        times  cycles held  load            store
            1           20  3: ld1 r3, [2]  1: st1 [r1], r0
        and 2 more pairs

        The program ended after 6 instructions.
        All three policies left the same registers and memory.

        """,
    }
  })
}

test "a reader that goes away ends an endless trace with 141" with scenarios {
  with_tool(() => {
    write_file("endless.s", "jmp 0")
    process = start_command("trace endless.s")
    process.close_output()
    expect process.wait_for_exit(1m) == 141
  })
}
