// These tests run the real main on a simulated machine.
import server/scenarios { CommandResult, run_command, start_command, write_file }

pub const histogram: [u8] = embed "../examples/histogram.s"
const mailbox: [u8] = embed "../examples/mailbox.s"
const patchwork: [u8] = embed "../examples/patchwork.s"

// What one.s assembles to.
pub const one_bytecode: List<u8> =
  concat(["\x7fOV2", [u8(1), 0, 0, 0, 0, 0, 0, 0], [u8(1), 1, 0, 0, 1, 0, 0, 0]])

// Runs a scene on a machine whose only file is one.s.
pub fn with_tool(scene: fn()) {
  scenarios.run(main, autostart: false, files: [("one.s", "set r1, 1\n")], scene)
}

pub fn refusal(message: Str) -> CommandResult {
  CommandResult { exit_code: 2, stderr: "overtake: {message}\n" }
}

// The load at 3 is beside the slow store at 2, and the load at 4 is inside it.
const two_loads = "set r2, -1\ndiv r1, r0, 1\nst4 [r1+8], r2\nld1 r3, [12]\nld2 r4, [11]\n"

test "the report shows what each policy cost, and who is responsible" with scenarios {
  with_tool(() => {
    expect run_command("run - --memory", input: two_loads) == CommandResult {
      stdout: """
                                 wait  never-wait  learn
        cycles                     27          37     37
        instructions per cycle   0.19        0.14   0.14
        needed waits                1           0      0
          cycles held              19           0      0
        needless waits              1           0      0
          cycles held              20           0      0
        collisions                  0           1      1
          instructions canceled     0           1      1
        mispredicted branches       0           0      0
          instructions canceled     0           0      0
        canceled stores             0           0      0

        wait: needless waits
        times  cycles held  load              store
            1           20  3: ld1 r3, [0xc]  2: st4 [r1+8], r2

        never-wait: collisions
        times  instructions canceled  load              store
            1                      1  4: ld2 r4, [0xb]  2: st4 [r1+8], r2

        learn: collisions
        times  instructions canceled  load              store
            1                      1  4: ld2 r4, [0xb]  2: st4 [r1+8], r2

        The program ended after 5 instructions.
        All three policies left the same registers and memory.
        r2  0xffffffffffffffff   -1
        r4  0x00000000000000ff  255
        .data 0x0000 0x00 0x00 0x00 0x00 0x00 0x00 0x00 0x00 0xff 0xff 0xff 0xff

        """,
    }
  })
}

test "the costliest pairs are listed first, and the rest are counted" with scenarios {
  with_tool(() => {
    source = "div r1, r0, 1\nst1 [r1], r0\nmul r2, r0, 1\nld1 r3, [r2+1]\nld1 r4, [2]"
    expect run_command("run - --top 1", input: source).stdout
      .contains("4: ld1 r4, [2]  1: st1 [r1], r0\nand 1 more pair\n")
    expect not run_command("run - --top 0", input: source).stdout.contains("wait:")
  })
}

// Returns the three numbers in the report's row of cycles.
fn cycles_with(options: Str) -> List<Int> {
  row = run_command("run mailbox.s --limit 500 {options}").stdout.lines()[1].replace(",", "")
  row.words().filter_map(word => word.to_int())
}

test "learning beats both of the others on the mailbox, and the options change the machine"
    with scenarios {
  with_tool(() => {
    write_file("mailbox.s", mailbox)
    usual_cycles = cycles_with("")
    expect usual_cycles[2] < min(usual_cycles[0], usual_cycles[1])
    expect cycles_with("--penalty 30")[1] > usual_cycles[1]
    expect cycles_with("--width 1")[2] >= 500
    expect cycles_with("--window 1")
      .all(count => count == cycles_with("--window 1")[0] and count > 1500)
  })
}

test "a program may do nothing or be endless, but the machine has to be possible" with scenarios {
  with_tool(() => {
    expect run_command("run -", input: "\n").stdout.contains("ended after 0 instructions.")
    expect run_command("run - --limit 1", input: "jmp 0").stdout
      .contains("The limit stopped the program after 1 instruction.")
    for option in ["--window 0", "--window 65", "--width 0", "--patience 0", "--limit -1"] {
      expect run_command("run one.s {option}").exit_code == 2
    }
  })
}

test "a trace shows where each byte came from, and why work was canceled" with scenarios {
  with_tool(() => {
    write_file("patchwork.s", patchwork)
    waiting = run_command("trace patchwork.s --policy wait").stdout.lines().map(line => "{line}")
    expect waiting[8]
      == "    #7        1      26  7: ld8 r5, [0x10]         read 11 11 11 22 22 ee 33 ee"
        + " at 0x10 from #5 #5 #5 #6 #6 mem #4 mem; held 19 cycles for the store at 4"
    expect run_command("trace patchwork.s --policy never-wait").stdout.contains(
      "    #8        2      22  8: st8 [0x20], r5         canceled: #7 collided with #4\n"
    )
    expect run_command("trace -", input: "beq r0, r0, 2\nst1 [0], r0") == CommandResult {
      stdout: """
        number  fetched   ended  instruction
            #1        0       2  1: st1 [0], r0            canceled: #0 was mispredicted
            #0        0       3  0: beq r0, r0, 2

        """,
    }
  })
}

test "a reader that goes away ends an endless trace with 141" with scenarios {
  with_tool(() => {
    write_file("endless.s", "jmp 0")
    process = start_command("trace endless.s")
    process.close_output()
    expect process.wait_for_exit(1m) == 141
  })
}

test "worth says what each load costs, which can be less than nothing" with scenarios {
  with_tool(() => {
    expect run_command("worth -", input: histogram) == CommandResult {
      stdout: """
        The program ended after 13,002 instructions.
        With every load ideal, it takes 6,566 cycles.

        wait: 31,009 cycles, 24,443 lost
         saves  still lost  load
        24,445          -2  2: ld4 r3, [0x200]
            -2           0  11: ld2 r6, [0x100]

        never-wait: 7,077 cycles, 511 lost
        saves  still lost  load
          511           0  11: ld2 r6, [0x100]

        learn: 6,969 cycles, 403 lost
        saves  still lost  load
          403           0  11: ld2 r6, [0x100]

        """,
    }
  })
}

test "worth picks a load that saves little, since it hides another" with scenarios {
  with_tool(() => {
    source = """
      set r5, 100
      round: div r1, r2, 1
      st4 [r1+16], r5
      ld2 r3, [16]
      ld1 r4, [18]
      ld1 r2, [64]
      sub r5, r5, 1
      bne r5, r0, round
      """
    expect run_command("worth - --window 32 --penalty 20", input: source) == CommandResult {
      stdout: """
        The program ended after 701 instructions.
        With every load ideal, it takes 542 cycles.

        wait: 2,404 cycles, 1,862 lost
        saves  still lost  load
        1,862           0  5: ld1 r2, [0x40]

        never-wait: 4,604 cycles, 4,062 lost
        saves  still lost  load
            1       4,061  3: ld2 r3, [0x10]
        4,061           0  4: ld1 r4, [0x12]

        learn: 624 cycles, 82 lost
        saves  still lost  load
           41          41  3: ld2 r3, [0x10]
           41           0  4: ld1 r4, [0x12]

        """,
    }
  })
}

test "worth starts from the loads that are already ideal, and stops at --top" with scenarios {
  with_tool(() => {
    source = """
      round: div r1, r2, 1
      st1 [r1+8], r0
      ld1 r3, [32]
      ld1 r4, [33]
      ld1 r5, [34]
      add r2, r3, r4
      add r2, r2, r5
      jmp round
      """
    expect run_command("worth - --limit 80 --top 1 --ideal 4", input: source) == CommandResult {
      stdout: """
        The limit stopped the program after 80 instructions.
        With every load ideal, it takes 54 cycles.

        wait: 263 cycles, 209 lost
        saves  still lost  load
            0         209  2: ld1 r3, [0x20]

        never-wait: 54 cycles, 0 lost

        learn: 54 cycles, 0 lost

        """,
    }
  })
}

test "worth has no tables with --top 0, or for a program that loses nothing" with scenarios {
  with_tool(() => {
    expect run_command("worth - --top 0", input: two_loads) == CommandResult {
      stdout: """
        The program ended after 5 instructions.
        With every load ideal, it takes 27 cycles.

        wait: 27 cycles, 0 lost

        never-wait: 37 cycles, 10 lost

        learn: 37 cycles, 10 lost

        """,
    }

    expect run_command("worth - --ideal all", input: two_loads).stdout
      .ends_with("never-wait: 27 cycles, 0 lost\n\nlearn: 27 cycles, 0 lost\n")
    expect run_command("worth -", input: "\n").stdout.ends_with("\n\nlearn: 0 cycles, 0 lost\n")
  })
}

test "worth refuses what run does, and --memory" with scenarios {
  with_tool(() => {
    expect run_command("worth x") == refusal("\"x\": no such file or folder")
    for option in ["--memory", "--window 65", "--top -1"] {
      expect run_command("worth one.s {option}").exit_code == 2
    }
  })
}

fn number_in(word: Str) -> Int {
  word.replace(",", "").replace(":", "").to_int() else panic("{word}")
}

test "every figure from worth agrees with run" with scenarios {
  with_tool(() => {
    options = each("", "--window 16 --penalty 3", "--width 2 --patience 1", "--max-wait 10")
    write_file("mailbox.s", mailbox)
    ideal_cycles = cycles_with("--ideal all {options}".trim())
    sections = run_command("worth mailbox.s --limit 500 {options}".trim()).stdout
      .split_text("\n\n")
      .map(section => "{section}")
    expect sections[0].ends_with("it takes {ideal_cycles[0].with_commas()} cycles.")
    for i, policy in Policy.all {
      var cycles = cycles_with(options)[i], loads = List<Int>()
      lines = sections[i + 1].lines()
      lost = cycles - ideal_cycles[i]
      expect lines[0] == "{policy.label}: {cycles.with_commas()} cycles, {lost.with_commas()} lost"
      for line in lines[2..] {
        cells = line.words().list().first_items(3).map(number_in)
        loads.push(cells[2])
        list = loads.map(load => "{load}").join(",")
        earlier = replace(edit cycles, cycles_with("--ideal {list} {options}".trim())[i])
        expect cells[0] == earlier - cycles and cells[1] == cycles - ideal_cycles[i]
      }

      expect cycles == ideal_cycles[i]
    }
  })
}
