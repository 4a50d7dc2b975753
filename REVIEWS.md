# Reviews

## 2027-01-09, of 40a8fac (`--ideal`, `worth` and `--max-wait` included)
**No bug was found.**

### What was tried
- A separate model of the processor, in Python, on 33,000 generated programs with overlapping and
  wrapping accesses, wrong paths, and random values of every machine option. Each trace's timings and
  notes, `run`'s counts and pairs, and the final registers and memory all matched. So did `worth`'s
  picks, on one program in eight. No ideal load was charged a needless wait, and every uncut table
  ended at 0. The model was written after reading the code, so it could share a misreading of the spec.
- The edges of `--max-wait`, `--limit`, `--top` and `--patience`, and README.md's figures.
- Odd text: a byte order mark, CRLF, tabs, odd spaces, huge numbers, and labels named like registers.
- Bytecode cut at every length or joined, a program given twice, and the tool piped into itself.
- `--out` as a link, a pipe, a folder, a full disk and the source by other names.
- A million instructions: `run` takes under 1 s, and `trace --max-wait 5` takes 7 s.

### For the owner to decide
Each was seen, and none breaks a written rule. The first five are gaps that README.md or NOTES.md names.
1. **A source can be lost through a pipe.** `cat p.s | overtake assemble - -o p.s` replaces the text
   with bytecode, and exits with 0. Its labels and comments are gone.
2. **Empty input is a program, so a failed pipe destroys good output.**
   `overtake list missing.bin | overtake assemble - -o good.bin` replaces good.bin with a program of no
   instructions, and exits with 0. Bytecode that's cut to nothing also runs.
3. **A wait that ends in giving up and colliding is in no report.** Only loads that retire have their
   waits counted, and this one is redone. Run `div r1, r0, 1` / `st1 [r1+8], r0` / `ld1 r2, [8]` with
   `--max-wait 10`: `wait` holds the load for 10 cycles, and shows 0 waits and 0 cycles held. Someone
   who's comparing timers sees less holding than there was.
4. **A needless wait may have cost nothing.** Run `div r1, r0, 1` / `div r2, r1, 1` / `st1 [8], r2` /
   `st1 [r1+32], r0` / `ld1 r3, [8]`: `wait` is charged 19 needless cycles, in which the load lacked a
   value anyway. All three policies take 46 cycles.
5. **`worth` takes minutes on a long program with no loop, and prints nothing meanwhile.** On the start
   of test/large.sh's long program, it took 5 s for 4,000 instructions and 71 s for 16,000. The time
   grows with the square of the length.
6. **A lone carriage return doesn't end a line.** If such a file starts with a comment, all of it is
   that comment. `tr '\n' '\r' < examples/mailbox.s | overtake run -` says that the program ended after
   0 instructions, with no warning.
7. **A target with a plus sign is a position, and not a distance.** `beq r1, r1, +2` goes to instruction
   2, which is an endless loop if that's the branch itself. A target of `-1` is refused.
8. **A second `--ideal` replaces the first, with no warning.** On examples/histogram.s,
   `--ideal 2 --ideal 11` leaves `wait` at 31,009 cycles, where `--ideal 2,11` gives 6,566.
