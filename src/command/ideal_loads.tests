// What --ideal does to a run, and which lists it refuses.
import server/scenarios { CommandResult, run_command }
import /src/main { histogram, refusal, with_tool }

test "making one load ideal leaves the others to their policy" with scenarios {
  with_tool(() => {
    expect run_command("run - --ideal 2", input: histogram) == CommandResult {
      stdout: """
                                   wait  never-wait  learn
        cycles                    6,564       7,077  6,969
        instructions per cycle     1.98        1.84   1.87
        needed waits                 74           0     15
          cycles held             1,145           0    216
        needless waits              983           0    312
          cycles held            24,463           0  8,305
        collisions                    0          17     14
          instructions canceled       0         866    680
        mispredicted branches         1           1      1
          instructions canceled       4           5      5
        canceled stores               0          54     42

        wait: needless waits
        times  cycles held  load                 store
          983       24,463  11: ld2 r6, [0x100]  10: st2 [r4+0x100], r5

        learn: needless waits
        times  cycles held  load                 store
          312        8,305  11: ld2 r6, [0x100]  10: st2 [r4+0x100], r5

        never-wait: collisions
        times  instructions canceled  load                 store
           17                    866  11: ld2 r6, [0x100]  10: st2 [r4+0x100], r5

        learn: collisions
        times  instructions canceled  load                 store
           14                    680  11: ld2 r6, [0x100]  10: st2 [r4+0x100], r5

        The program ended after 13,002 instructions.
        All three policies left the same registers and memory.
        r2  0x903b34c0c8ac6b59  -8053785506016892071
        r3  0x0000000041c64e6d            1103515245
        r4  0x0000000000000040                    64
        r5  0x0000000000000012                    18
        r6  0x0000000000000011                    17
        r7  0x00000000000028d6                 10454

        """,
    }
  })
}

test "an ideal load waits for the stores that give it a byte, and no others" with scenarios {
  with_tool(() => {
    source = """
      div r1, r0, 1
      mul r2, r0, 1
      set r3, 0x2211
      st2 [r1+8], r0
      st2 [r2+8], r3
      st1 [r1+10], r3
      ld2 r4, [8]
      ld4 r5, [8]
      ld1 r6, [11]
      """
    expect run_command("trace - --policy wait --ideal 7,6,7", input: source) == CommandResult {
      stdout: """
        number  fetched   ended  instruction
            #0        0      22  0: div r1, r0, 1
            #1        0      22  1: mul r2, r0, 1
            #2        0      22  2: set r3, 8721
            #3        0      23  3: st2 [r1+8], r0         wrote 00 00 at 0x8
            #4        1      23  4: st2 [r2+8], r3         wrote 11 22 at 0x8
            #5        1      23  5: st1 [r1+0xa], r3       wrote 11 at 0xa
            #6        1      23  6: ld2 r4, [8]            read 11 22 at 0x8 from #4 #4; held 3 cycles for the store at 4
            #7        1      26  7: ld4 r5, [8]            read 11 22 11 00 at 0x8 from #4 #4 #5 mem; held 19 cycles for the store at 5
            #8        2      26  8: ld1 r6, [0xb]          read 00 at 0xb from mem; held needlessly 18 cycles for the store at 5

        """,
    }
  })
}

test "an ideal load doesn't collide on a wrong path" with scenarios {
  with_tool(() => {
    source = """
      div r1, r0, 1
      div r2, r1, 1
      beq r2, r0, end
      st1 [r1+8], r0
      st1 [r2+9], r0
      ld1 r3, [8]
      beq r3, r0, end
      set r4, 1
      end: halt
      """
    expect run_command("trace - --policy never-wait --ideal all", input: source) == CommandResult {
      stdout: """
        number  fetched   ended  instruction
            #0        0      22  0: div r1, r0, 1
            #7        1      26  7: set r4, 1              canceled: #6 was mispredicted
            #8        2      26  8: halt                   canceled: #6 was mispredicted
            #1        0      42  1: div r2, r1, 1
            #3        0      42  3: st1 [r1+8], r0         canceled: #2 was mispredicted
            #4        1      42  4: st1 [r2+9], r0         canceled: #2 was mispredicted
            #5        1      42  5: ld1 r3, [8]            canceled: #2 was mispredicted
            #6        1      42  6: beq r3, r0, 8          canceled: #2 was mispredicted
            #7       34      42  8: halt                   canceled: #2 was mispredicted
            #2        0      43  2: beq r2, r0, 8
            #3       50      53  8: halt

        """,
    }
  })
}

test "an ideal load is redone if a stale value gives it the wrong address" with scenarios {
  with_tool(() => {
    source = """
      .data 0 16
      div r1, r0, 1
      div r2, r1, 1
      st1 [r2], r0
      ld1 r3, [0]
      st1 [r1+48], r0
      ld1 r4, [r3+32]
      """
    expect run_command("trace - --policy never-wait --ideal 5", input: source) == CommandResult {
      stdout: """
        number  fetched   ended  instruction
            #0        0      22  0: div r1, r0, 1
            #5        1      22  5: ld1 r4, [r3+0x20]      canceled: #5 collided with #4
            #1        0      42  1: div r2, r1, 1
            #3        0      42  3: ld1 r3, [0]            canceled: #3 collided with #2
            #4        1      42  4: st1 [r1+0x30], r0      canceled: #3 collided with #2
            #5       30      42  5: ld1 r4, [r3+0x20]      canceled: #3 collided with #2
            #2        0      43  2: st1 [r2], r0           wrote 00 at 0x0
            #3       50      56  3: ld1 r3, [0]            read 00 at 0x0 from mem
            #4       50      56  4: st1 [r1+0x30], r0      wrote 00 at 0x30
            #5       50      60  5: ld1 r4, [r3+0x20]      read 00 at 0x20 from mem

        """,
    }
  })
}

test "a bad list of ideal loads is named, and nothing is run" with scenarios {
  with_tool(() => {
    command = each("run", "trace", "worth")
    expect run_command("{command} - --ideal 2,10", input: histogram)
      == refusal("--ideal: there's no load at position 10")
    expect run_command("{command} - --ideal 2,,11", input: histogram)
      == refusal("--ideal: '2,,11' isn't 'all', or positions that are separated by commas")
  })
}
