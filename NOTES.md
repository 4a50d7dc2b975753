# Notes

## Open questions
- **Should a wait count cycles in which the load also lacked a store's value?** It does, though no
  policy could have read in them, so a pair can rank high and cost almost nothing. In the program
  below, `wait` is charged 20 needless cycles, and `never-wait` saves one. A wait can likewise be
  called needed where `never-wait` has no collision. Leaving those cycles out would change the figures
  for `wait` and `learn`, and when `learn` forgets a pair.

      div r1, r0, 1
      st8 [8], r1
      st8 [r1+64], r0
      ld8 r2, [8]

- **Should a cancellation count in the cycle that reaches `--limit`?** It does, as that cycle runs to
  its end, so a trace can end with canceled instructions after the last that retires. Stopping at that
  retirement would count at most one collision or misprediction fewer.
- **How much damage does rule 6 cover?** Bytecode has no checksum, so that it's easy for other tools
  to write, and a changed byte may give another valid program. Files in its first version don't say
  where their data ends, so one that's cut there runs with zeros. They're still read, since they may be
  a program's only copy. The alternatives are a checksum, and refusing those files.

## Rules that must always hold
1. Each byte of a completed load comes from the newest earlier store to that address, or from memory
   if there is none.
2. A canceled store never reaches memory.
3. All three policies finish with the same registers and memory, which are those of running the
   program one instruction at a time.
4. A load that went too early is redone with everything after it, and a load whose bytes all came
   from the right places never counts as a collision.
5. The report blames the right pair of instructions, and never calls a wait needless if it prevented
   a collision. A collision is never blamed on a store whose bytes for that load are all overwritten
   by stores that come before the load and are known by the end of that cycle.
6. A damaged program is refused with a reason, and no program crashes the emulator.

## Other rules
- The spec's "byte program" is bytecode in a file.
- The policies only differ over stores whose address is unknown. A load that's known to need a store's
  bytes waits for its value under all three.
- It's a collision even if the late store writes the value that the load already has. Only addresses
  are compared, a byte at a time.
- A load that's still held after the last store that gives it bytes is known counts as two waits: a
  needed one that's blamed on that store, and a needless one that's blamed on the store that it was
  held for last.
- A store that becomes known in the cycle in which a wait ends became known during that wait, whether
  or not the load was held for it, and whatever the stores' order. If it gives the load a byte, the
  whole wait was needed, and if it gives none, it changes nothing.
- A needed wait is blamed on the last store to become known that gives the load bytes, and on the
  newest if several do in one cycle.
- Waits are only counted for loads that retire. Collisions and mispredictions are counted when they
  happen, even on a path that's canceled in a later cycle, and `learn` learns from those collisions
  too.
- Stores whose addresses become known in one cycle are judged together. The oldest load that has read
  too early for any of them is redone, and that's the cycle's only collision.
- A collision is blamed on the newest of that cycle's stores that gives the load a byte, and `learn`
  learns that pair alone. A store that's known in a later cycle takes no blame from it.
- If a cycle has both a collision and a mispredicted branch, only the older of the load and the branch
  is counted, with all of the canceled instructions. If that's the branch, `learn` learns nothing.
- The stores that a load waits for are chosen when it gets its address. Learning or forgetting a pair
  after that doesn't change them.
- A new pair already holds a load that gets its address in the collision's cycle, if that load comes
  after the blamed store.
- `learn` has room for any number of pairs. It forgets one after `--patience` needless waits in a row,
  and a collision or a needed wait that's blamed on that pair starts the count again. Only a collision
  teaches a new pair.
- Pairs are listed by their total cost, and ties by the load's position and then the store's.
- The window holds at most 64 instructions. Any number of loads may read in one cycle, and a forwarded
  read takes as long as one from memory.
- Each branch has a two-bit counter, which changes when it retires. At first, only a branch that goes
  backward or to itself is predicted to be taken.
- Arithmetic wraps, and a shift uses its count modulo 64. Dividing by zero gives all ones, and its
  remainder is the dividend. No instruction faults.
- A target may be an instruction's number in place of a label. A later `.data` overwrites an earlier.
- Bytecode is refused if it's shorter or longer than its header says, or if a field that its
  instruction doesn't use isn't zero. The first version's files are still read, but never written.
- An empty file is a program with no instructions.
- A program has at most 2^32 - 1 instructions, which is all that bytecode can count. Longer text is
  refused.
- A run panics if a count of cycles, instructions or costs passes 2^56, which is the one exception to
  rule 6.
- Without `--limit`, an endless program runs until it's interrupted. A run stops at the end of the
  cycle in which it reaches the limit. Whatever is still in flight then is dropped, and doesn't count
  as canceled.
- `assemble` refuses an `--out` that is its program's file, whether that's named or redirected to
  standard input. It can't tell which file a pipe comes from.
