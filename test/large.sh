#!/bin/sh
# Takes a long run and a long program through the built tool, $PROGRAM, and checks their answers.
set -eu

expect_line() {
  grep -qE -- "$1" out || { echo "expected '$1', but got: $(cat out)"; exit 1; }
}

# Each round reads back the counter that it has just stored through a slow pointer, and adds it up.
cat > long_run.s <<'END'
       set r1, 2000000
round: div r2, r0, r1
       st4 [r2+8], r1
       ld8 r3, [8]
       add r4, r4, r3
       sub r1, r1, 1
       bne r1, r0, round
END
"$PROGRAM" run long_run.s > out
expect_line '^The program ended after 12,000,001 instructions'
expect_line '^r4 .* 2000001000000$'
expect_line '^collisions +0 +2,000,000 +1$'

"$PROGRAM" trace long_run.s --limit 600000 | tail -n 100 > out
expect_line '^#599999 '

# With a timer that's shorter than the division, every round collides under every policy.
"$PROGRAM" run long_run.s --max-wait 5 > out
expect_line '^r4 .* 2000001000000$'
expect_line '^collisions +2,000,000 +2,000,000 +2,000,000$'

# A million instructions with no loop, in which every load has a store of its own to collide with.
awk 'BEGIN {
  for (i = 0; i < 250000; i++) print "div r2, r0, 1\nst4 [r2+8], r1\nld4 r3, [8]\nadd r1, r3, 1"
}' > long_program.s
"$PROGRAM" assemble long_program.s -o long_program.bin
"$PROGRAM" list long_program.bin | "$PROGRAM" assemble - -o again.bin
cmp long_program.bin again.bin
tr '\n' '\r' < long_program.s | "$PROGRAM" assemble - -o again.bin
cmp long_program.bin again.bin
"$PROGRAM" run long_program.bin > out
expect_line '^r1 .* 250000$'
expect_line '^collisions +0 +250,000 +250,000$'
"$PROGRAM" run long_program.bin --max-wait 10000 | cmp - out

# That's too many candidates to try, but the totals take only one more run.
"$PROGRAM" worth long_program.bin --top 0 > out
expect_line '^With every load ideal, it takes'
"$PROGRAM" run long_program.bin --ideal all > out
expect_line '^collisions +0 +0 +0$'

# With a thousand of them, two policies each have two rows to fill.
head -n 4000 long_program.s | "$PROGRAM" worth - --top 2 > out
[ "$(grep -c ': ld4 r3, \[8\]$' out)" -eq 4 ]

"$PROGRAM" worth long_run.s --limit 3000000 > out
expect_line '^ *[0-9,]+ +0  3: ld8 r3, \[8\]$'
