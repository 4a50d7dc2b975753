// What --max-wait does to each command, and which values it takes.
import server/scenarios { CommandResult, run_command }
import /src/main { with_tool }

const unrelated_store = """
  div r1, r0, 1
  st1 [r1+8], r0
  ld1 r2, [0]
  div r3, r2, 1
  """

const first_round_collides = """
  set r9, 6
  next: div r2, r1, 1
  st1 [r2], r9
  ld1 r3, [0]
  add r1, r1, 1
  blt r1, r9, next
  """

test "a load that gives up goes ahead, and its wait was needless" with scenarios {
  with_tool(() => {
    expect run_command("trace - --policy wait --max-wait 5", input: unrelated_store)
      == CommandResult {
        stdout: """
          number  fetched   ended  instruction
              #0        0      22  0: div r1, r0, 1
              #1        0      23  1: st1 [r1+8], r0         wrote 00 at 0x8
              #2        0      23  2: ld1 r2, [0]            read 00 at 0x0 from mem; held needlessly 5 cycles for the store at 1
              #3        0      31  3: div r3, r2, 1

          """,
      }
  })
}

test "a load that has given up can collide, even under wait" with scenarios {
  with_tool(() => {
    source = """
      set r4, 7
      div r1, r0, 1
      st1 [r1+8], r4
      ld1 r2, [8]
      add r3, r2, 1
      """
    expect run_command("run - --max-wait 5", input: source) == CommandResult {
      stdout: """
                                 wait  never-wait  learn
        cycles                     38          38     38
        instructions per cycle   0.13        0.13   0.13
        needed waits                0           0      0
          cycles held               0           0      0
        needless waits              0           0      0
          cycles held               0           0      0
        collisions                  1           1      1
          instructions canceled     2           2      2
        mispredicted branches       0           0      0
          instructions canceled     0           0      0
        canceled stores             0           0      0

        wait: collisions
        times  instructions canceled  load            store
            1                      2  3: ld1 r2, [8]  2: st1 [r1+8], r4

        never-wait: collisions
        times  instructions canceled  load            store
            1                      2  3: ld1 r2, [8]  2: st1 [r1+8], r4

        learn: collisions
        times  instructions canceled  load            store
            1                      2  3: ld1 r2, [8]  2: st1 [r1+8], r4

        The program ended after 5 instructions.
        All three policies left the same registers and memory.
        r2  0x0000000000000007  7
        r3  0x0000000000000008  8
        r4  0x0000000000000007  7

        """,
    }
  })
}

test "each load has its own timer, and a store in its last cycle is in time" with scenarios {
  with_tool(() => {
    source = """
      div r1, r0, 1
      st2 [r1+8], r0
      set r5, 8
      ld1 r2, [r5]
      ld1 r3, [9]
      """
    expect run_command("trace - --policy wait --max-wait 19 --width 8", input: source)
      == CommandResult {
        stdout: """
          number  fetched   ended  instruction
              #0        0      22  0: div r1, r0, 1
              #4        0      22  4: ld1 r3, [9]            canceled: #4 collided with #1
              #1        0      23  1: st2 [r1+8], r0         wrote 00 00 at 0x8
              #2        0      23  2: set r5, 8
              #3        0      26  3: ld1 r2, [r5]           read 00 at 0x8 from #1; held 19 cycles for the store at 1
              #4       30      36  4: ld1 r3, [9]            read 00 at 0x9 from mem

          """,
      }
  })
}

test "a load that gives up blames the newest store that it was still held for" with scenarios {
  with_tool(() => {
    source = """
      div r1, r0, 1
      mul r2, r1, 1
      mul r3, r0, 1
      st1 [r2+8], r0
      st1 [r1+9], r0
      st1 [r3+10], r0
      ld1 r4, [0]
      """
    expect run_command("trace - --policy wait --max-wait 10", input: source) == CommandResult {
      stdout: """
        number  fetched   ended  instruction
            #0        0      22  0: div r1, r0, 1
            #1        0      26  1: mul r2, r1, 1
            #2        0      26  2: mul r3, r0, 1
            #3        0      27  3: st1 [r2+8], r0         wrote 00 at 0x8
            #4        1      27  4: st1 [r1+9], r0         wrote 00 at 0x9
            #5        1      27  5: st1 [r3+0xa], r0       wrote 00 at 0xa
            #6        1      27  6: ld1 r4, [0]            read 00 at 0x0 from mem; held needlessly 10 cycles for the store at 4

        """,
    }
  })
}

test "giving up counts toward the patience" with scenarios {
  with_tool(() => {
    expect run_command("run - --max-wait 5 --window 4 --patience 2", input: first_round_collides)
      == CommandResult {
        stdout: """
                                   wait  never-wait  learn
          cycles                    149         149    149
          instructions per cycle   0.21        0.21   0.21
          needed waits                0           0      0
            cycles held               0           0      0
          needless waits              5           0      2
            cycles held              25           0     10
          collisions                  1           1      1
            instructions canceled     2           2      2
          mispredicted branches       1           1      1
            instructions canceled     3           3      3
          canceled stores             1           1      1

          wait: needless waits
          times  cycles held  load            store
              5           25  3: ld1 r3, [0]  2: st1 [r2], r9

          learn: needless waits
          times  cycles held  load            store
              2           10  3: ld1 r3, [0]  2: st1 [r2], r9

          wait: collisions
          times  instructions canceled  load            store
              1                      2  3: ld1 r3, [0]  2: st1 [r2], r9

          never-wait: collisions
          times  instructions canceled  load            store
              1                      2  3: ld1 r3, [0]  2: st1 [r2], r9

          learn: collisions
          times  instructions canceled  load            store
              1                      2  3: ld1 r3, [0]  2: st1 [r2], r9

          The program ended after 31 instructions.
          All three policies left the same registers and memory.
          r1  0x0000000000000006  6
          r2  0x0000000000000005  5
          r3  0x0000000000000006  6
          r9  0x0000000000000006  6

          """,
      }
  })
}

test "with --max-wait 0, the three policies are alike" with scenarios {
  with_tool(() => {
    expect run_command("run - --max-wait 0", input: first_round_collides) == CommandResult {
      stdout: """
                                 wait  never-wait  learn
        cycles                     61          61     61
        instructions per cycle   0.51        0.51   0.51
        needed waits                0           0      0
          cycles held               0           0      0
        needless waits              0           0      0
          cycles held               0           0      0
        collisions                  1           1      1
          instructions canceled    28          28     28
        mispredicted branches       2           2      2
          instructions canceled    17          17     17
        canceled stores             9           9      9

        wait: collisions
        times  instructions canceled  load            store
            1                     28  3: ld1 r3, [0]  2: st1 [r2], r9

        never-wait: collisions
        times  instructions canceled  load            store
            1                     28  3: ld1 r3, [0]  2: st1 [r2], r9

        learn: collisions
        times  instructions canceled  load            store
            1                     28  3: ld1 r3, [0]  2: st1 [r2], r9

        The program ended after 31 instructions.
        All three policies left the same registers and memory.
        r1  0x0000000000000006  6
        r2  0x0000000000000005  5
        r3  0x0000000000000006  6
        r9  0x0000000000000006  6

        """,
    }
  })
}

test "worth counts only the cycles until a load gives up" with scenarios {
  with_tool(() => {
    expect run_command("worth - --max-wait 5", input: unrelated_store) == CommandResult {
      stdout: """
        The program ended after 4 instructions.
        With every load ideal, it takes 27 cycles.

        wait: 32 cycles, 5 lost
        saves  still lost  load
            5           0  2: ld1 r2, [0]

        never-wait: 27 cycles, 0 lost

        learn: 27 cycles, 0 lost

        """,
    }
  })
}

test "--max-wait takes a whole number from 0 to 10,000, and is named if it's anything else"
    with scenarios {
  with_tool(() => {
    command = each("run", "trace", "worth")
    expect run_command("{command} one.s --max-wait 10000").exit_code == 0
    for value in [
      " 10001",
      " -1",
      " 1.5",
      " 1e3",
      " never",
      " -x",
      " 99999999999999999999",
      "=",
      "",
    ] {
      refused = run_command("{command} one.s --max-wait{value}")
      expect refused.exit_code == 2 and refused.stdout == ""
      expect refused.stderr.lines()[0].contains("--max-wait")
    }
  })
}
