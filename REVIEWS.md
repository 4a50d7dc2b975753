# Reviews

## 2027-01-09, of 40a8fac (`--ideal`, `worth` and `--max-wait` included)
**No bug was found.**

### What was tried
- A separate model of the processor, in Python, on 33,000 generated programs with overlapping and
  wrapping accesses, wrong paths, and random values of every machine option. Each trace's timings and
  notes, `run`'s counts and pairs, and the final registers and memory all matched. So did `worth`'s
  picks, on one program in eight. No ideal load was charged a needless wait, and every uncut table
  ended at 0. The model was written after reading the code, so it could share a misreading of the spec.
- The edges of `--max-wait`, `--limit`, `--top` and `--patience`, and README.md's figures.
- Odd text: a byte order mark, CRLF, tabs, odd spaces, huge numbers, and labels named like registers.
- Bytecode cut at every length or joined, a program given twice, and the tool piped into itself.
- `--out` as a link, a pipe, a folder, a full disk and the source by other names.
- A million instructions: `run` takes under 1 s, and `trace --max-wait 5` takes 7 s.

### For the owner to decide
Each was seen, and none breaks a written rule. The first five are gaps that README.md or NOTES.md names.
1. **A source can be lost through a pipe.** `cat p.s | overtake assemble - -o p.s` replaces the text
   with bytecode, and exits with 0. Its labels and comments are gone.
2. **Empty input is a program, so a failed pipe destroys good output.**
   `overtake list missing.bin | overtake assemble - -o good.bin` replaces good.bin with a program of no
   instructions, and exits with 0. Bytecode that's cut to nothing also runs.
3. **A wait that ends in giving up and colliding is in no report.** Only loads that retire have their
   waits counted, and this one is redone. Run `div r1, r0, 1` / `st1 [r1+8], r0` / `ld1 r2, [8]` with
   `--max-wait 10`: `wait` holds the load for 10 cycles, and shows 0 waits and 0 cycles held. Someone
   who's comparing timers sees less holding than there was.
4. **A needless wait may have cost nothing.** Run `div r1, r0, 1` / `div r2, r1, 1` / `st1 [8], r2` /
   `st1 [r1+32], r0` / `ld1 r3, [8]`: `wait` is charged 19 needless cycles, in which the load lacked a
   value anyway. All three policies take 46 cycles.
5. **`worth` takes minutes on a long program with no loop, and prints nothing meanwhile.** On the start
   of test/large.sh's long program, it took 5 s for 4,000 instructions and 71 s for 16,000. The time
   grows with the square of the length.
6. **A lone carriage return doesn't end a line.** If such a file starts with a comment, all of it is
   that comment. `tr '\n' '\r' < examples/mailbox.s | overtake run -` says that the program ended after
   0 instructions, with no warning.
7. **A target with a plus sign is a position, and not a distance.** `beq r1, r1, +2` goes to instruction
   2, which is an endless loop if that's the branch itself. A target of `-1` is refused.
8. **A second `--ideal` replaces the first, with no warning.** On examples/histogram.s,
   `--ideal 2 --ideal 11` leaves `wait` at 31,009 cycles, where `--ideal 2,11` gives 6,566.

## 2027-01-09, of dd088f0 (a second look, where the first didn't go)
**Two bugs were found,** both in the command. None was found in the emulator's answers.

### Bugs, worst first
1. **`assemble` can overwrite a source that's redirected to standard input.** It does so if the file is
   open for writing too, or if some of it has been read already. Start each line with a fresh copy of
   examples/mailbox.s in p.s. None of them uses a pipe.

       { overtake run - && overtake assemble - -o p.s; } < p.s
       { read -r title; overtake assemble - -o p.s; } < p.s
       overtake assemble - -o p.s <> p.s

   - **Right answer:** `--out would overwrite the program`, exit code 2, and p.s as it was. NOTES.md says
     that `assemble` refuses an `--out` that is its program's file, "whether that's named or redirected
     to standard input", and excepts only a pipe. A plain `< p.s` is refused, and so are the first and
     third lines with `/dev/stdin` in place of `assemble`'s `-`.
   - **What it did:** each exits with 0 and gives no warning. The first leaves p.s as 12 bytes, a program
     with no instructions, so all of the source is lost. The others leave 173 bytes of bytecode, without
     the labels and comments. A Python caller that passes `stdin=open("p.s", "r+")` loses its source in
     the same way.
2. **Help that can't be written gives the wrong exit code.** This one is minor. Run
   `overtake --help > /dev/full`, or the same with `run --help`.
   - **Right answer:** exit code 3, which README.md gives "if output couldn't be written". All five
     commands give it for their own output.
   - **What it did:** it exits with 101, and says `The program couldn't write its standard output.`

### What else was tried
- 10,000 generated loops with loaded pointers and branches on loaded values, on random machines:
  - `run` and `trace` print just what the builds from before `--ideal` and before `--max-wait` did, and
    `worth` what the second of those did. On three long loops, they take the same time to within 3%.
  - `--max-wait 10000` changes nothing, and 0 gives `never-wait`'s figures. `--ideal all` gives no
    collision or needless wait. `worth`'s uncut tables end at 0, and a sample of rows agrees with `run`.
- 20,000 generated sources with varied spacing, numbers and labels gave the bytecode that was worked out
  for them. That came back the same through `list`, and from the first version. With one byte of the
  source or the bytecode changed, each either ran or was refused in one line.
- Endless runs with signals, a full disk and closed streams. Pipes that are slow and don't block.
- Spellings of `--out` and `--max-wait`, odd file names, 16 `assemble`s at once to one file, and a save
  that fails, which leaves the old file whole.
- A million labels, lines of 10 MB, tables of 250,000 pairs, 18,000 ideal loads and `--penalty 1000`.
  Each took under 3 s.

### For the owner to decide
These follow the eight above. Each was seen, and follows from README.md or NOTES.md.

9. **Unnoticed damage can reverse the report's advice.** Put examples/mailbox.s in the bytecode's first
   version, and cut off its last byte. It runs with no warning, and `never-wait` goes from the slowest
   policy, at 23,008 cycles, to the fastest, at 2,739. In today's version, one changed bit in a constant
   also runs, with other figures.
10. **The report can blame a pair that the program never reaches.** Run `div r1, r0, 1` /
    `beq r1, r0, 5` / `mul r2, r0, 1` / `st1 [r2+8], r0` / `ld1 r3, [8]`. The branch skips the last
    three, yet `never-wait` and `learn` list 4 and 3 as a collision. Nothing says that it was on a wrong
    path, and all three policies take 24 cycles.
