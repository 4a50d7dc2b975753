// Whether a wait is needed, and which store is blamed, when several become known as it ends.
import server/scenarios { CommandResult, run_command }
import /src/main { with_tool }

// Both stores' addresses become known in the same cycle, and they take turns to write the word that
// the load reads. `learn` only ever holds the load for the first.
const taking_turns = """
         set r9, 999
  round: rem r1, r9, 2
         shl r1, r1, 3
         st8 [r1], r9
         st8 [r1+8], r9
         ld8 r2, [8]
         sub r9, r9, 1
         bne r9, r0, round
  """

// The slow pointer r1 is 8 in the first round, which teaches `learn` a pair, and 0 in the second.
fn two_rounds(stores: Str) -> Text {
  "set r9, 8\nround: div r1, r9, 1\n{stores}\nld8 r2, [8]\nsub r9, r9, 8\nbge r9, r0, round\n"
}

test "a wait is needed if another store gives the load its bytes as the wait ends" with scenarios {
  with_tool(() => {
    options = each("", " --patience 1")
    expect run_command("run -{options}", input: taking_turns) == CommandResult {
      stdout: """
                                   wait  never-wait   learn
        cycles                    2,820      31,975   2,850
        instructions per cycle     2.48        0.22    2.45
        needed waits                999           0     998
          cycles held            19,993           0  19,881
        needless waits                0           0       0
          cycles held                 0           0       0
        collisions                    0         999       1
          instructions canceled       0      60,669      61
        mispredicted branches         1          10       1
          instructions canceled       1          77       8
        canceled stores               0      15,932      18

        never-wait: collisions
        times  instructions canceled  load            store
          500                 30,350  5: ld8 r2, [8]  3: st8 [r1], r9
          499                 30,319  5: ld8 r2, [8]  4: st8 [r1+8], r9

        learn: collisions
        times  instructions canceled  load            store
            1                     61  5: ld8 r2, [8]  3: st8 [r1], r9

        The program ended after 6,994 instructions.
        All three policies left the same registers and memory.
        r1  0x0000000000000008  8
        r2  0x0000000000000001  1

        """,
    }
  })
}

test "a needed wait may be for a store that the load has never collided with" with scenarios {
  with_tool(() => {
    source = two_rounds("st8 [r1], r9\nst8 [r1+8], r9")
    expect run_command("run -", input: source) == CommandResult {
      stdout: """
                                 wait  never-wait  learn
        cycles                     30          69     59
        instructions per cycle   0.43        0.19   0.22
        needed waits                2           0      1
          cycles held              40           0     20
        needless waits              0           0      0
          cycles held               0           0      0
        collisions                  0           2      1
          instructions canceled     0          12      9
        mispredicted branches       1           3      2
          instructions canceled     7          23     14
        canceled stores             2          10      6

        never-wait: collisions
        times  instructions canceled  load            store
            1                      9  4: ld8 r2, [8]  2: st8 [r1], r9
            1                      3  4: ld8 r2, [8]  3: st8 [r1+8], r9

        learn: collisions
        times  instructions canceled  load            store
            1                      9  4: ld8 r2, [8]  2: st8 [r1], r9

        The program ended after 13 instructions.
        All three policies left the same registers and memory.
        r9  0xfffffffffffffff8  -8

        """,
    }
  })
}

test "a store that gives no byte as a wait ends doesn't take the blame" with scenarios {
  with_tool(() => {
    source = two_rounds("st8 [r1], r9\nst8 [r1+16], r9")
    expect run_command("run -", input: source) == CommandResult {
      stdout: """
                                 wait  never-wait  learn
        cycles                     30          57     59
        instructions per cycle   0.43        0.23   0.22
        needed waits                2           0      0
          cycles held              39           0      0
        needless waits              1           0      1
          cycles held               1           0     20
        collisions                  0           1      1
          instructions canceled     0           9      9
        mispredicted branches       1           2      2
          instructions canceled     7          14     14
        canceled stores             2           6      6

        wait: needless waits
        times  cycles held  load            store
            1            1  4: ld8 r2, [8]  3: st8 [r1+0x10], r9

        learn: needless waits
        times  cycles held  load            store
            1           20  4: ld8 r2, [8]  2: st8 [r1], r9

        never-wait: collisions
        times  instructions canceled  load            store
            1                      9  4: ld8 r2, [8]  2: st8 [r1], r9

        learn: collisions
        times  instructions canceled  load            store
            1                      9  4: ld8 r2, [8]  2: st8 [r1], r9

        The program ended after 13 instructions.
        All three policies left the same registers and memory.
        r2  0x0000000000000008   8
        r9  0xfffffffffffffff8  -8

        """,
    }
  })
}

test "a store that's known a cycle after the wait still collides" with scenarios {
  with_tool(() => {
    source = two_rounds("st8 [r1], r9\nadd r3, r1, 8\nst8 [r3], r9")
    expect run_command("run -", input: source) == CommandResult {
      stdout: """
                                 wait  never-wait  learn
        cycles                     31          70     70
        instructions per cycle   0.48        0.21   0.21
        needed waits                2           0      0
          cycles held              40           0      0
        needless waits              1           0      0
          cycles held               1           0      0
        collisions                  0           2      2
          instructions canceled     0          13     13
        mispredicted branches       1           3      3
          instructions canceled     9          28     28
        canceled stores             3          11     11

        wait: needless waits
        times  cycles held  load            store
            1            1  5: ld8 r2, [8]  4: st8 [r3], r9

        never-wait: collisions
        times  instructions canceled  load            store
            1                     10  5: ld8 r2, [8]  2: st8 [r1], r9
            1                      3  5: ld8 r2, [8]  4: st8 [r3], r9

        learn: collisions
        times  instructions canceled  load            store
            1                     10  5: ld8 r2, [8]  2: st8 [r1], r9
            1                      3  5: ld8 r2, [8]  4: st8 [r3], r9

        The program ended after 15 instructions.
        All three policies left the same registers and memory.
        r3  0x0000000000000008   8
        r9  0xfffffffffffffff8  -8

        """,
    }
  })
}

test "a trace blames a wait on the store that gave the bytes" with scenarios {
  with_tool(() => {
    source = two_rounds("st8 [r1], r9\nst8 [r1+8], r9")
    expect run_command("trace - --policy learn --window 6", input: source) == CommandResult {
      stdout: """
        number  fetched   ended  instruction
            #0        0       3  0: set r9, 8
            #1        0      23  1: div r1, r9, 1
            #4        1      23  4: ld8 r2, [8]            canceled: #4 collided with #2
            #5        1      23  5: sub r9, r9, 8          canceled: #4 collided with #2
            #6        3      23  6: bge r9, r0, 1          canceled: #4 collided with #2
            #2        0      24  2: st8 [r1], r9           wrote 08 00 00 00 00 00 00 00 at 0x8
            #3        0      24  3: st8 [r1+8], r9         wrote 08 00 00 00 00 00 00 00 at 0x10
            #4       31      37  4: ld8 r2, [8]            read 08 00 00 00 00 00 00 00 at 0x8 from mem mem mem mem mem mem mem mem
            #5       31      37  5: sub r9, r9, 8
            #6       31      37  6: bge r9, r0, 1
            #7       31      54  1: div r1, r9, 1
            #8       32      55  2: st8 [r1], r9           wrote 00 00 00 00 00 00 00 00 at 0x0
            #9       32      55  3: st8 [r1+8], r9         wrote 00 00 00 00 00 00 00 00 at 0x8
           #10       37      58  4: ld8 r2, [8]            read 00 00 00 00 00 00 00 00 at 0x8 from #9 #9 #9 #9 #9 #9 #9 #9; held 15 cycles for the store at 3
           #11       37      58  5: sub r9, r9, 8
           #12       37      58  6: bge r9, r0, 1

        """,
    }
  })
}

test "a trace blames the newest of the stores that give bytes in one cycle" with scenarios {
  with_tool(() => {
    source = two_rounds("st8 [r1+4], r9\nst4 [r1+12], r9")
    expect run_command("trace - --policy learn --window 6", input: source) == CommandResult {
      stdout: """
        number  fetched   ended  instruction
            #0        0       3  0: set r9, 8
            #1        0      23  1: div r1, r9, 1
            #4        1      23  4: ld8 r2, [8]            canceled: #4 collided with #2
            #5        1      23  5: sub r9, r9, 8          canceled: #4 collided with #2
            #6        3      23  6: bge r9, r0, 1          canceled: #4 collided with #2
            #2        0      24  2: st8 [r1+4], r9         wrote 08 00 00 00 00 00 00 00 at 0xc
            #3        0      24  3: st4 [r1+0xc], r9       wrote 08 00 00 00 at 0x14
            #4       31      37  4: ld8 r2, [8]            read 00 00 00 00 08 00 00 00 at 0x8 from mem mem mem mem mem mem mem mem
            #5       31      37  5: sub r9, r9, 8
            #6       31      37  6: bge r9, r0, 1
            #7       31      54  1: div r1, r9, 1
            #8       32      55  2: st8 [r1+4], r9         wrote 00 00 00 00 00 00 00 00 at 0x4
            #9       32      55  3: st4 [r1+0xc], r9       wrote 00 00 00 00 at 0xc
           #10       37      58  4: ld8 r2, [8]            read 00 00 00 00 00 00 00 00 at 0x8 from #8 #8 #8 #8 #9 #9 #9 #9; held 15 cycles for the store at 3
           #11       37      58  5: sub r9, r9, 8
           #12       37      58  6: bge r9, r0, 1

        """,
    }
  })
}
