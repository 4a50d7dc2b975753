// Which load is redone and which store is blamed, when several things happen in one cycle.
import server/scenarios { CommandResult, run_command }
import /src/main { with_tool }

test "a collision is blamed on the store that gives the bytes, and not on one that it covers"
    with scenarios {
  with_tool(() => {
    source = """
             set r9, 1000
      round: div r1, r0, r9
             st8 [r1+64], r0
             st2 [r1+66], r9
             ld2 r2, [66]
             sub r9, r9, 1
             bne r9, r0, round
      """
    expect run_command("run -", input: source) == CommandResult {
      stdout: """
                                   wait  never-wait   learn
        cycles                    2,275      31,007   2,304
        instructions per cycle     2.64        0.19    2.60
        needed waits              1,000           0     999
          cycles held            18,763           0  18,743
        needless waits                0           0       0
          cycles held                 0           0       0
        collisions                    0       1,000       1
          instructions canceled       0      60,690      61
        mispredicted branches         1          11       1
          instructions canceled       5          84       5
        canceled stores               2      19,922      22

        never-wait: collisions
        times  instructions canceled  load               store
        1,000                 60,690  4: ld2 r2, [0x42]  3: st2 [r1+0x42], r9

        learn: collisions
        times  instructions canceled  load               store
            1                     61  4: ld2 r2, [0x42]  3: st2 [r1+0x42], r9

        The program ended after 6,001 instructions.
        All three policies left the same registers and memory.
        r2  0x0000000000000001  1

        """,
    }
  })
}

test "learning collides once if the same store always gives the bytes" with scenarios {
  with_tool(() => {
    source = """
             set r9, 1000
      round: rem r1, r9, 2
             shl r1, r1, 3
             st8 [r1+64], r0
             st2 [r1+66], r9
             ld2 r2, [66]
             sub r9, r9, 1
             bne r9, r0, round
      """
    expect run_command("run -", input: source) == CommandResult {
      stdout: """
                                   wait  never-wait   learn
        cycles                    2,821      17,025   2,852
        instructions per cycle     2.48        0.41    2.45
        needed waits              1,000           0     998
          cycles held            19,009           0  18,186
        needless waits              500           0     500
          cycles held             1,001           0   1,715
        collisions                    0         500       1
          instructions canceled       0      29,390      61
        mispredicted branches         1           5       1
          instructions canceled       5          37       1
        canceled stores               2       7,978      16

        wait: needless waits
        times  cycles held  load               store
          500        1,001  5: ld2 r2, [0x42]  4: st2 [r1+0x42], r9

        learn: needless waits
        times  cycles held  load               store
          500        1,715  5: ld2 r2, [0x42]  4: st2 [r1+0x42], r9

        never-wait: collisions
        times  instructions canceled  load               store
          500                 29,390  5: ld2 r2, [0x42]  4: st2 [r1+0x42], r9

        learn: collisions
        times  instructions canceled  load               store
            1                     61  5: ld2 r2, [0x42]  4: st2 [r1+0x42], r9

        The program ended after 7,001 instructions.
        All three policies left the same registers and memory.
        r1  0x0000000000000008  8
        r2  0x0000000000000002  2

        """,
    }
  })
}

test "a collision is blamed on the newest of the cycle's stores that give bytes" with scenarios {
  with_tool(() => {
    source = """
      div r1, r0, 1
      set r9, 7
      st8 [r1+64], r9
      st2 [r1+66], r9
      st2 [r1+72], r9
      ld8 r2, [64]
      """
    expect run_command("trace - --policy never-wait", input: source) == CommandResult {
      stdout: """
        number  fetched   ended  instruction
            #0        0      22  0: div r1, r0, 1
            #1        0      22  1: set r9, 7
            #5        1      22  5: ld8 r2, [0x40]         canceled: #5 collided with #3
            #2        0      23  2: st8 [r1+0x40], r9      wrote 07 00 00 00 00 00 00 00 at 0x40
            #3        0      23  3: st2 [r1+0x42], r9      wrote 07 00 at 0x42
            #4        1      23  4: st2 [r1+0x48], r9      wrote 07 00 at 0x48
            #5       30      36  5: ld8 r2, [0x40]         read 07 00 07 00 00 00 00 00 at 0x40 from mem mem mem mem mem mem mem mem

        """,
    }
  })
}

test "a store isn't blamed if one that was known earlier covers it" with scenarios {
  with_tool(() => {
    source = """
      div r1, r0, 1
      set r9, 7
      st8 [r1+64], r9
      st2 [r1+66], r9
      st4 [64], r9
      ld8 r2, [64]
      """
    expect run_command("trace - --policy learn", input: source) == CommandResult {
      stdout: """
        number  fetched   ended  instruction
            #0        0      22  0: div r1, r0, 1
            #1        0      22  1: set r9, 7
            #5        1      22  5: ld8 r2, [0x40]         canceled: #5 collided with #2
            #2        0      23  2: st8 [r1+0x40], r9      wrote 07 00 00 00 00 00 00 00 at 0x40
            #3        0      23  3: st2 [r1+0x42], r9      wrote 07 00 at 0x42
            #4        1      23  4: st4 [0x40], r9         wrote 07 00 00 00 at 0x40
            #5       30      36  5: ld8 r2, [0x40]         read 07 00 00 00 00 00 00 00 at 0x40 from mem mem mem mem mem mem mem mem

        """,
    }
  })
}

test "a store that's known a cycle after the collision takes no blame" with scenarios {
  with_tool(() => {
    source = """
      div r1, r0, 1
      set r9, 7
      st8 [r1+64], r9
      add r3, r1, 66
      st2 [r3], r9
      ld2 r2, [66]
      """
    expect run_command("trace - --policy never-wait", input: source) == CommandResult {
      stdout: """
        number  fetched   ended  instruction
            #0        0      22  0: div r1, r0, 1
            #1        0      22  1: set r9, 7
            #5        1      22  5: ld2 r2, [0x42]         canceled: #5 collided with #2
            #2        0      23  2: st8 [r1+0x40], r9      wrote 07 00 00 00 00 00 00 00 at 0x40
            #3        0      23  3: add r3, r1, 66
            #4        1      24  4: st2 [r3], r9           wrote 07 00 at 0x42
            #5       30      36  5: ld2 r2, [0x42]         read 07 00 at 0x42 from mem mem

        """,
    }
  })
}

test "two loads that went too early for one cycle's stores are one collision" with scenarios {
  with_tool(() => {
    source = """
      div r1, r0, 1
      set r9, 7
      st8 [r1+64], r9
      st8 [r1+72], r9
      ld8 r2, [72]
      ld8 r3, [64]
      """
    expect run_command("run -", input: source) == CommandResult {
      stdout: """
                                 wait  never-wait  learn
        cycles                     27          37     37
        instructions per cycle   0.22        0.16   0.16
        needed waits                2           0      0
          cycles held              38           0      0
        needless waits              0           0      0
          cycles held               0           0      0
        collisions                  0           1      1
          instructions canceled     0           2      2
        mispredicted branches       0           0      0
          instructions canceled     0           0      0
        canceled stores             0           0      0

        never-wait: collisions
        times  instructions canceled  load               store
            1                      2  4: ld8 r2, [0x48]  3: st8 [r1+0x48], r9

        learn: collisions
        times  instructions canceled  load               store
            1                      2  4: ld8 r2, [0x48]  3: st8 [r1+0x48], r9

        The program ended after 6 instructions.
        All three policies left the same registers and memory.
        r2  0x0000000000000007  7
        r3  0x0000000000000007  7
        r9  0x0000000000000007  7

        """,
    }
  })
}

test "a mispredicted branch before the load is all that its cycle counts" with scenarios {
  with_tool(() => {
    source = """
           div r1, r0, 1
           set r9, 7
           st8 [r1+64], r9
           beq r1, r0, end
           ld8 r2, [64]
      end: set r3, 1
      """
    expect run_command("trace - --policy never-wait", input: source) == CommandResult {
      stdout: """
        number  fetched   ended  instruction
            #0        0      22  0: div r1, r0, 1
            #1        0      22  1: set r9, 7
            #4        1      22  4: ld8 r2, [0x40]         canceled: #3 was mispredicted
            #5        1      22  5: set r3, 1              canceled: #3 was mispredicted
            #2        0      23  2: st8 [r1+0x40], r9      wrote 07 00 00 00 00 00 00 00 at 0x40
            #3        0      23  3: beq r1, r0, 5
            #4       30      33  5: set r3, 1

        """,
    }
  })
}

test "a mispredicted branch after the load is canceled by the collision" with scenarios {
  with_tool(() => {
    source = """
           div r1, r0, 1
           set r9, 7
           st8 [r1+64], r9
           ld8 r2, [64]
           beq r1, r0, end
           set r3, 1
      end: set r4, 1
      """
    expect run_command("trace - --policy never-wait", input: source) == CommandResult {
      stdout: """
        number  fetched   ended  instruction
            #0        0      22  0: div r1, r0, 1
            #1        0      22  1: set r9, 7
            #3        0      22  3: ld8 r2, [0x40]         canceled: #3 collided with #2
            #4        1      22  4: beq r1, r0, 6          canceled: #3 collided with #2
            #5        1      22  5: set r3, 1              canceled: #3 collided with #2
            #6        1      22  6: set r4, 1              canceled: #3 collided with #2
            #2        0      23  2: st8 [r1+0x40], r9      wrote 07 00 00 00 00 00 00 00 at 0x40
            #5       30      32  5: set r3, 1              canceled: #4 was mispredicted
            #6       30      32  6: set r4, 1              canceled: #4 was mispredicted
            #3       30      36  3: ld8 r2, [0x40]         read 07 00 00 00 00 00 00 00 at 0x40 from mem mem mem mem mem mem mem mem
            #4       30      36  4: beq r1, r0, 6
            #5       40      43  6: set r4, 1

        """,
    }
  })
}

test "a collision on a wrong path is counted and blamed like any other" with scenarios {
  with_tool(() => {
    // The branch skips the last three instructions.
    source = """
      div r1, r0, 1
      beq r1, r0, 5
      mul r2, r0, 1
      st1 [r2+8], r0
      ld1 r3, [8]
      """
    expect run_command("run -", input: source) == CommandResult {
      stdout: """
                                 wait  never-wait  learn
        cycles                     24          24     24
        instructions per cycle   0.08        0.08   0.08
        needed waits                0           0      0
          cycles held               0           0      0
        needless waits              0           0      0
          cycles held               0           0      0
        collisions                  0           1      1
          instructions canceled     0           1      1
        mispredicted branches       1           1      1
          instructions canceled     3           3      3
        canceled stores             1           1      1

        never-wait: collisions
        times  instructions canceled  load            store
            1                      1  4: ld1 r3, [8]  3: st1 [r2+8], r0

        learn: collisions
        times  instructions canceled  load            store
            1                      1  4: ld1 r3, [8]  3: st1 [r2+8], r0

        The program ended after 2 instructions.
        All three policies left the same registers and memory.

        """,
    }
  })
}
