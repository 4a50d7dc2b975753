// What `worth` prints. src/worth.tests checks its picks against a plain search.
import server/scenarios { CommandResult, run_command }
import /src/main { histogram, mailbox_cycles, mailbox_report, refusal, two_loads, with_tool }
import /src/policy { Policy }

fn number_in(word: Str) -> Int {
  word.replace(",", "").replace(":", "").to_int() else panic("{word}")
}

test "worth says what each load costs, which can be less than nothing" with scenarios {
  with_tool(() => {
    expect run_command("worth -", input: histogram) == CommandResult {
      stdout: """
        The program ended after 13,002 instructions.
        With every load ideal, it takes 6,566 cycles.

        wait: 31,009 cycles, 24,443 lost
         saves  still lost  load
        24,445          -2  2: ld4 r3, [0x200]
            -2           0  11: ld2 r6, [0x100]

        never-wait: 7,077 cycles, 511 lost
        saves  still lost  load
          511           0  11: ld2 r6, [0x100]

        learn: 6,969 cycles, 403 lost
        saves  still lost  load
          403           0  11: ld2 r6, [0x100]

        """,
    }
  })
}

test "worth picks a load that saves little, since it hides another" with scenarios {
  with_tool(() => {
    source = """
      set r5, 100
      round: div r1, r2, 1
      st4 [r1+16], r5
      ld2 r3, [16]
      ld1 r4, [18]
      ld1 r2, [64]
      sub r5, r5, 1
      bne r5, r0, round
      """
    expect run_command("worth - --window 32 --penalty 20", input: source) == CommandResult {
      stdout: """
        The program ended after 701 instructions.
        With every load ideal, it takes 542 cycles.

        wait: 2,404 cycles, 1,862 lost
        saves  still lost  load
        1,862           0  5: ld1 r2, [0x40]

        never-wait: 4,604 cycles, 4,062 lost
        saves  still lost  load
            1       4,061  3: ld2 r3, [0x10]
        4,061           0  4: ld1 r4, [0x12]

        learn: 624 cycles, 82 lost
        saves  still lost  load
           41          41  3: ld2 r3, [0x10]
           41           0  4: ld1 r4, [0x12]

        """,
    }
  })
}

test "worth starts from the loads that are already ideal, and stops at --top" with scenarios {
  with_tool(() => {
    source = """
      round: div r1, r2, 1
      st1 [r1+8], r0
      ld1 r3, [32]
      ld1 r4, [33]
      ld1 r5, [34]
      add r2, r3, r4
      add r2, r2, r5
      jmp round
      """
    expect run_command("worth - --limit 80 --top 1 --ideal 4", input: source) == CommandResult {
      stdout: """
        The limit stopped the program after 80 instructions.
        With every load ideal, it takes 54 cycles.

        wait: 263 cycles, 209 lost
        saves  still lost  load
            0         209  2: ld1 r3, [0x20]

        never-wait: 54 cycles, 0 lost

        learn: 54 cycles, 0 lost

        """,
    }
  })
}

test "worth has no tables with --top 0, or for a program that loses nothing" with scenarios {
  with_tool(() => {
    expect run_command("worth - --top 0", input: two_loads) == CommandResult {
      stdout: """
        The program ended after 5 instructions.
        With every load ideal, it takes 27 cycles.

        wait: 27 cycles, 0 lost

        never-wait: 37 cycles, 10 lost

        learn: 37 cycles, 10 lost

        """,
    }

    expect run_command("worth - --ideal all", input: two_loads).stdout
      .ends_with("never-wait: 27 cycles, 0 lost\n\nlearn: 27 cycles, 0 lost\n")
    expect run_command("worth -", input: "\n").stdout.ends_with("\n\nlearn: 0 cycles, 0 lost\n")
  })
}

test "worth refuses what run does, and --memory" with scenarios {
  with_tool(() => {
    expect run_command("worth x") == refusal("\"x\": no such file or folder")
    for option in ["--memory", "--window 65", "--top -1"] {
      expect run_command("worth one.s {option}").exit_code == 2
    }
  })
}

test "every figure from worth agrees with run" with scenarios {
  with_tool(() => {
    options = each("", "--window 16 --penalty 3", "--width 2 --patience 1", "--max-wait 10")
    ideal_cycles = mailbox_cycles("--ideal all {options}")
    sections = mailbox_report("worth", options).split_text("\n\n").map(section => "{section}")
    expect sections[0].ends_with("it takes {ideal_cycles[0].with_commas()} cycles.")
    for i, policy in Policy.all {
      var cycles = mailbox_cycles(options)[i], loads = List<Int>()
      lines = sections[i + 1].lines()
      lost = cycles - ideal_cycles[i]
      expect lines[0] == "{policy.label}: {cycles.with_commas()} cycles, {lost.with_commas()} lost"
      for line in lines[2..] {
        cells = line.words().list().first_items(3).map(number_in)
        loads.push(cells[2])
        list = loads.map(load => "{load}").join(",")
        earlier = replace(edit cycles, mailbox_cycles("--ideal {list} {options}")[i])
        expect cells[0] == earlier - cycles and cells[1] == cycles - ideal_cycles[i]
      }

      expect cycles == ideal_cycles[i]
    }
  })
}
