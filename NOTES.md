# Notes

## Open questions
There are none.

## Rules that must always hold
1. Each byte of a completed load comes from the newest earlier store to that address, or from memory
   if there is none.
2. A canceled store never reaches memory.
3. All three policies finish with the same registers and memory, which are those of running the
   program one instruction at a time. Neither `--ideal` nor `--max-wait` changes them.
4. A load that went too early is redone with everything after it, and a load whose bytes all came
   from the right places never counts as a collision.
5. The report blames the right pair of instructions, and never calls a wait needless if it prevented
   a collision. A collision is never blamed on a store whose bytes for that load are all overwritten
   by stores that come before the load and are known by the end of that cycle.
6. An ideal load is never charged a needless wait. With every load ideal, nothing collides, even on a
   wrong path, and the three policies give the same figures.
7. Every figure from `worth` agrees with `run`, given the same options and those loads ideal. A table
   that `--top` doesn't cut short ends with 0 still lost.
8. With `--max-wait N`, no policy holds a load for more than N cycles. With 0, all three give the
   figures that `never-wait` gives with no timer.
9. Ideal loads and the timer cost no time in a run that doesn't use them.
10. No program crashes the emulator, unless a count of cycles, instructions or costs passes 2^56.
11. A damaged program is refused with a reason, unless the damage gives another valid program. Empty
    input and a target with a sign are always refused.
12. A text gives the same program, or the same error on the same line, whichever line endings it has.
13. `assemble` never replaces a file that holds anything but bytecode, however its program arrives, and
    a refusal changes no file.

## Other rules
These are the ones that neither SPEC.md nor README.md gives.

### Waits, collisions and learning
- The stores that a load waits for are chosen when it gets its address, so a pair that's learned or
  forgotten later doesn't change them. A pair that's learned in that very cycle counts, if the load
  comes after the blamed store.
- A wait is needed until the last store that gives the load bytes becomes known, whether or not the
  load was held for that store. That store gets the blame, or the newest if there are several in one
  cycle. Any time after that is a second, needless wait, which is blamed on the store that the load was
  held for last.
- A load that has given up passes no store until it reads. A store that becomes known in between is no
  collision, and doesn't make the wait needed.
- A cycle cancels for one cause: the oldest of its mispredicted branches and of the loads that read too
  early for its stores. Only that one is counted, with all of the canceled instructions. If it's a load,
  `learn` learns just the pair that's blamed, and a store that's known in a later cycle takes no blame.
- On a wrong path, a misprediction is counted too, and `learn` learns from a collision.
- `learn` has room for any number of pairs, and only a collision teaches a new one. It forgets one after
  `--patience` needless waits in a row, and a collision or a needed wait that's blamed on that pair
  starts the count again.
- An ideal load's stores are chosen for the address that it would have if the instructions in flight ran
  in the order fetched. A store gives no byte that's overwritten between it and the load.

### The machine
- The window holds at most 64 instructions. Any number of loads may read in one cycle, and a forwarded
  read takes as long as one from memory.
- Each branch has a two-bit counter, which changes when it retires. At first, only a branch that goes
  backward or to itself is predicted to be taken.
- Arithmetic wraps, and a shift uses its count modulo 64. Dividing by zero gives all ones, and its
  remainder is the dividend. No instruction faults.

### Programs
- The spec's "byte program" is bytecode in a file.
- A later `.data` overwrites an earlier.
- Bytecode is refused if a field that its instruction doesn't use isn't zero. It has no checksum. The
  first version's files are read, but never written.
- A program has at most 2^32 - 1 instructions, which is all that bytecode can count. Longer text is
  refused.

### Options and reports
- A run stops at the end of the cycle in which it reaches `--limit`, so a cancellation in that cycle
  counts. Whatever is still in flight then is dropped, and doesn't count as canceled.
- The positions in `--ideal` are decimal, and repeats and leading zeros are harmless. A sign, a space, an
  empty item or `all` among positions makes the list malformed. That, or the first position that holds
  no load, is named and refused.
- Pairs are listed by their total cost, and ties by the load's position and then the store's. When
  `worth`'s candidates tie, it picks the lowest position.

### Saving
- A file begins as bytecode does if it has all four of either version's first bytes. `assemble` looks
  once its whole program has arrived, just before it saves.
- `assemble` also refuses an `--out` of bytecode that is its program's file, if that's named, or is
  redirected to standard input for reading only and hasn't been read from.
- `--out` is standard output if it's /dev/stdout, /dev/fd/1 or /proc/self/fd/1, or a link straight to
  one of those, and likewise for standard error. Those are written even if they're redirected to a file
  of text. By any other name, that file is judged like any other.
