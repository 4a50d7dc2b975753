// What `run` and `trace` print.
import server/scenarios { CommandResult, run_command, write_file }
import /src/main { two_loads, with_tool }

const patchwork: [u8] = embed "../../examples/patchwork.s"

test "the report shows what each policy cost, and who is responsible" with scenarios {
  with_tool(() => {
    expect run_command("run - --memory", input: two_loads) == CommandResult {
      stdout: """
                                 wait  never-wait  learn
        cycles                     27          37     37
        instructions per cycle   0.19        0.14   0.14
        needed waits                1           0      0
          cycles held              19           0      0
        needless waits              1           0      0
          cycles held              20           0      0
        collisions                  0           1      1
          instructions canceled     0           1      1
        mispredicted branches       0           0      0
          instructions canceled     0           0      0
        canceled stores             0           0      0

        wait: needless waits
        times  cycles held  load              store
            1           20  3: ld1 r3, [0xc]  2: st4 [r1+8], r2

        never-wait: collisions
        times  instructions canceled  load              store
            1                      1  4: ld2 r4, [0xb]  2: st4 [r1+8], r2

        learn: collisions
        times  instructions canceled  load              store
            1                      1  4: ld2 r4, [0xb]  2: st4 [r1+8], r2

        The program ended after 5 instructions.
        All three policies left the same registers and memory.
        r2  0xffffffffffffffff   -1
        r4  0x00000000000000ff  255
        .data 0x0000 0x00 0x00 0x00 0x00 0x00 0x00 0x00 0x00 0xff 0xff 0xff 0xff

        """,
    }
  })
}

test "the costliest pairs are listed first, and the rest are counted" with scenarios {
  with_tool(() => {
    source = "div r1, r0, 1\nst1 [r1], r0\nmul r2, r0, 1\nld1 r3, [r2+1]\nld1 r4, [2]"
    expect run_command("run - --top 1", input: source).stdout
      .contains("4: ld1 r4, [2]  1: st1 [r1], r0\nand 1 more pair\n")
    expect not run_command("run - --top 0", input: source).stdout.contains("wait:")
  })
}

test "a trace shows where each byte came from, and why work was canceled" with scenarios {
  with_tool(() => {
    write_file("patchwork.s", patchwork)
    waiting = run_command("trace patchwork.s --policy wait").stdout.lines().map(line => "{line}")
    expect waiting[8]
      == "    #7        1      26  7: ld8 r5, [0x10]         read 11 11 11 22 22 ee 33 ee"
        + " at 0x10 from #5 #5 #5 #6 #6 mem #4 mem; held 19 cycles for the store at 4"
    expect run_command("trace patchwork.s --policy never-wait").stdout.contains(
      "    #8        2      22  8: st8 [0x20], r5         canceled: #7 collided with #4\n"
    )
    expect run_command("trace -", input: "beq r0, r0, 2\nst1 [0], r0") == CommandResult {
      stdout: """
        number  fetched   ended  instruction
            #1        0       2  1: st1 [0], r0            canceled: #0 was mispredicted
            #0        0       3  0: beq r0, r0, 2

        """,
    }
  })
}
