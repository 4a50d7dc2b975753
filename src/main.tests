// These tests run the real main on a simulated machine.
import server/scenarios { CommandResult, run_command, start_command, write_file }

pub const histogram: [u8] = embed "../examples/histogram.s"
const mailbox: [u8] = embed "../examples/mailbox.s"
const patchwork: [u8] = embed "../examples/patchwork.s"

// The load at 3 is beside the slow store at 2, and the load at 4 is inside it.
pub const two_loads = "set r2, -1\ndiv r1, r0, 1\nst4 [r1+8], r2\nld1 r3, [12]\nld2 r4, [11]\n"

// What one.s assembles to.
pub const one_bytecode: List<u8> =
  concat(["\x7fOV2", [u8(1), 0, 0, 0, 0, 0, 0, 0], [u8(1), 1, 0, 0, 1, 0, 0, 0]])

// Runs a scene on a machine whose only file is one.s.
pub fn with_tool(scene: fn()) {
  scenarios.run(main, autostart: false, files: [("one.s", "set r1, 1\n")], scene)
}

pub fn refusal(message: Str) -> CommandResult {
  CommandResult { exit_code: 2, stderr: "overtake: {message}\n" }
}

// Returns what a command prints for the first 500 instructions of the mailbox example.
pub fn mailbox_report(command: Str, options: Str) -> Text {
  run_command("{command} - --limit 500 {options}".trim(), input: mailbox).stdout
}

// Returns the three numbers in the row of cycles that `run` prints for those.
pub fn mailbox_cycles(options: Str) -> List<Int> {
  row = mailbox_report("run", options).lines()[1].replace(",", "")
  row.words().filter_map(word => word.to_int())
}

test "the report shows what each policy cost, and who is responsible" with scenarios {
  with_tool(() => {
    expect run_command("run - --memory", input: two_loads) == CommandResult {
      stdout: """
                                 wait  never-wait  learn
        cycles                     27          37     37
        instructions per cycle   0.19        0.14   0.14
        needed waits                1           0      0
          cycles held              19           0      0
        needless waits              1           0      0
          cycles held              20           0      0
        collisions                  0           1      1
          instructions canceled     0           1      1
        mispredicted branches       0           0      0
          instructions canceled     0           0      0
        canceled stores             0           0      0

        wait: needless waits
        times  cycles held  load              store
            1           20  3: ld1 r3, [0xc]  2: st4 [r1+8], r2

        never-wait: collisions
        times  instructions canceled  load              store
            1                      1  4: ld2 r4, [0xb]  2: st4 [r1+8], r2

        learn: collisions
        times  instructions canceled  load              store
            1                      1  4: ld2 r4, [0xb]  2: st4 [r1+8], r2

        The program ended after 5 instructions.
        All three policies left the same registers and memory.
        r2  0xffffffffffffffff   -1
        r4  0x00000000000000ff  255
        .data 0x0000 0x00 0x00 0x00 0x00 0x00 0x00 0x00 0x00 0xff 0xff 0xff 0xff

        """,
    }
  })
}

test "the costliest pairs are listed first, and the rest are counted" with scenarios {
  with_tool(() => {
    source = "div r1, r0, 1\nst1 [r1], r0\nmul r2, r0, 1\nld1 r3, [r2+1]\nld1 r4, [2]"
    expect run_command("run - --top 1", input: source).stdout
      .contains("4: ld1 r4, [2]  1: st1 [r1], r0\nand 1 more pair\n")
    expect not run_command("run - --top 0", input: source).stdout.contains("wait:")
  })
}

test "learning beats both of the others on the mailbox, and the options change the machine"
    with scenarios {
  with_tool(() => {
    usual_cycles = mailbox_cycles("")
    expect usual_cycles[2] < min(usual_cycles[0], usual_cycles[1])
    expect mailbox_cycles("--penalty 30")[1] > usual_cycles[1]
    expect mailbox_cycles("--width 1")[2] >= 500
    expect mailbox_cycles("--window 1")
      .all(count => count == mailbox_cycles("--window 1")[0] and count > 1500)
  })
}

test "a program may do nothing or be endless, but the machine has to be possible" with scenarios {
  with_tool(() => {
    expect run_command("run -", input: "\n").stdout.contains("ended after 0 instructions.")
    expect run_command("run - --limit 1", input: "jmp 0").stdout
      .contains("The limit stopped the program after 1 instruction.")
    for option in ["--window 0", "--window 65", "--width 0", "--patience 0", "--limit -1"] {
      expect run_command("run one.s {option}").exit_code == 2
    }
  })
}

test "a trace shows where each byte came from, and why work was canceled" with scenarios {
  with_tool(() => {
    write_file("patchwork.s", patchwork)
    waiting = run_command("trace patchwork.s --policy wait").stdout.lines().map(line => "{line}")
    expect waiting[8]
      == "    #7        1      26  7: ld8 r5, [0x10]         read 11 11 11 22 22 ee 33 ee"
        + " at 0x10 from #5 #5 #5 #6 #6 mem #4 mem; held 19 cycles for the store at 4"
    expect run_command("trace patchwork.s --policy never-wait").stdout.contains(
      "    #8        2      22  8: st8 [0x20], r5         canceled: #7 collided with #4\n"
    )
    expect run_command("trace -", input: "beq r0, r0, 2\nst1 [0], r0") == CommandResult {
      stdout: """
        number  fetched   ended  instruction
            #1        0       2  1: st1 [0], r0            canceled: #0 was mispredicted
            #0        0       3  0: beq r0, r0, 2

        """,
    }
  })
}

test "a reader that goes away ends an endless trace with 141" with scenarios {
  with_tool(() => {
    write_file("endless.s", "jmp 0")
    process = start_command("trace endless.s")
    process.close_output()
    expect process.wait_for_exit(1m) == 141
  })
}
