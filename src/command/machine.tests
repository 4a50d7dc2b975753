// What the machine's instructions do at their edges, as `run` shows it.
import server/scenarios { CommandResult, run_command }
import /src/main { with_tool }

test "a later .data overwrites an earlier, and an access wraps around the end of memory"
    with scenarios {
  with_tool(() => {
    source = """
      .data 0 9 9 9 9
      .data 2 7
      set r2, 0x44332211
      div r1, r0, 1
      st4 [r1-2], r2
      ld8 r3, [0xfffd]
      """
    expect run_command("run - --memory", input: source) == CommandResult {
      stdout: """
                                 wait  never-wait  learn
        cycles                     27          37     37
        instructions per cycle   0.15        0.11   0.11
        needed waits                1           0      0
          cycles held              20           0      0
        needless waits              0           0      0
          cycles held               0           0      0
        collisions                  0           1      1
          instructions canceled     0           1      1
        mispredicted branches       0           0      0
          instructions canceled     0           0      0
        canceled stores             0           0      0

        never-wait: collisions
        times  instructions canceled  load                 store
            1                      1  3: ld8 r3, [0xfffd]  2: st4 [r1-2], r2

        learn: collisions
        times  instructions canceled  load                 store
            1                      1  3: ld8 r3, [0xfffd]  2: st4 [r1-2], r2

        The program ended after 4 instructions.
        All three policies left the same registers and memory.
        r2  0x0000000044332211        1144201745
        r3  0x0009074433221100  2541264287437056
        .data 0x0000 0x33 0x44 0x07 0x09 0x00 0x00 0x00 0x00 0x00 0x00 0x00 0x00 0x00 0x00 0x00 0x00
        .data 0xfff0 0x00 0x00 0x00 0x00 0x00 0x00 0x00 0x00 0x00 0x00 0x00 0x00 0x00 0x00 0x11 0x22

        """,
    }
  })
}

test "dividing by zero, shifting too far and writing r0 don't fault" with scenarios {
  with_tool(() => {
    source = """
      set r1, -7
      div r2, r1, 0
      rem r3, r1, 0
      shr r4, r1, 124
      shl r5, r4, 65
      div r6, r1, r4
      set r0, 5
      blt r1, r0, end
      set r7, 1
      end: add r8, r0, r4-16
      """
    expect run_command("run -", input: source) == CommandResult {
      stdout: """
                                 wait  never-wait  learn
        cycles                     25          25     25
        instructions per cycle   0.36        0.36   0.36
        needed waits                0           0      0
          cycles held               0           0      0
        needless waits              0           0      0
          cycles held               0           0      0
        collisions                  0           0      0
          instructions canceled     0           0      0
        mispredicted branches       1           1      1
          instructions canceled     2           2      2
        canceled stores             0           0      0

        The program ended after 9 instructions.
        All three policies left the same registers and memory.
        r1  0xfffffffffffffff9                   -7
        r2  0xffffffffffffffff                   -1
        r3  0xfffffffffffffff9                   -7
        r4  0x000000000000000f                   15
        r5  0x000000000000001e                   30
        r6  0x1111111111111110  1229782938247303440
        r8  0xffffffffffffffff                   -1

        """,
    }
  })
}
