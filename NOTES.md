# Notes

## Open questions
There are none.

## Rules that must always hold
1. Each byte of a completed load comes from the newest earlier store to that address, or from memory
   if there is none.
2. A canceled store never reaches memory.
3. All three policies finish with the same registers and memory, which are those of running the
   program one instruction at a time.
4. A load that went too early is redone with everything after it, and a load whose bytes all came
   from the right places never counts as a collision.
5. The report blames the right pair of instructions, and never calls a wait needless if it prevented
   a collision. A collision is never blamed on a store whose bytes for that load are all overwritten
   by stores that come before the load and are known by the end of that cycle.
6. A damaged program is refused with a reason, unless the damage gives another valid program, and no
   program crashes the emulator.
7. An ideal load is never charged a needless wait. With every load ideal, nothing collides, even on a
   wrong path, and the three policies give the same figures.
8. Every figure from `worth` agrees with `run`, given the same options and those loads ideal. A table
   that `--top` doesn't cut short ends with 0 still lost.
9. `--ideal` never changes the final registers or memory. Without it, `run` and `trace` pay nothing
   for it.
10. With `--max-wait N`, no policy holds a load for more than N cycles. Without it there's no timer,
    and no command is slower for it.
11. With `--max-wait 0`, all three policies give the figures that `never-wait` gives without it.
12. `assemble` never replaces a file that holds anything but bytecode, however its program arrives, and
    a refusal changes no file.
13. Empty input and a target with a sign are always refused.
14. A text gives the same program, or the same error on the same line, whichever line endings it has.

## Other rules
- The spec's "byte program" is bytecode in a file.
- The policies only differ over stores whose address is unknown. A load that's known to need a store's
  bytes waits for its value under all three.
- A wait counts the cycles in which the load also lacked a store's value, though no policy could have
  read in them. `worth` gives the true cost.
- It's a collision even if the late store writes the value that the load already has. Only addresses
  are compared, a byte at a time.
- A load that's still held after the last store that gives it bytes is known counts as two waits: a
  needed one that's blamed on that store, and a needless one that's blamed on the store that it was
  held for last.
- `--max-wait` takes a whole number from 0 to 10,000. A load's timer starts in the cycle in which it
  gets its address, and afresh if it's redone. If the policy still holds it N cycles later, it gives up
  in that cycle. Stores whose addresses become known in that cycle are in time.
- A needless wait that ends by giving up is blamed on the newest store that the load was still held
  for, which isn't one that was just in time. It counts toward `--patience`.
- A load that gives up still waits for the value of a store that it's known to need. It has passed no
  store until it reads, so one that becomes known before then is no collision. Nor does that store make
  the wait needed, since the wait had ended and prevented nothing.
- A load that has given up and read can collide like any other, even under `wait`.
- A store that becomes known in the cycle in which a wait ends became known during that wait, whether
  or not the load was held for it, and whatever the stores' order. If it gives the load a byte, the
  whole wait was needed, and if it gives none, it changes nothing.
- A needed wait is blamed on the last store to become known that gives the load bytes, and on the
  newest if several do in one cycle.
- Waits are only counted for loads that retire. Collisions and mispredictions are counted when they
  happen, even on a path that's canceled in a later cycle, and `learn` learns from those collisions
  too.
- Stores whose addresses become known in one cycle are judged together. The oldest load that has read
  too early for any of them is redone, and that's the cycle's only collision.
- A collision is blamed on the newest of that cycle's stores that gives the load a byte, and `learn`
  learns that pair alone. A store that's known in a later cycle takes no blame from it.
- If a cycle has both a collision and a mispredicted branch, only the older of the load and the branch
  is counted, with all of the canceled instructions. If that's the branch, `learn` learns nothing.
- The stores that a load waits for are chosen when it gets its address. Learning or forgetting a pair
  after that doesn't change them.
- A new pair already holds a load that gets its address in the collision's cycle, if that load comes
  after the blamed store.
- `learn` has room for any number of pairs. It forgets one after `--patience` needless waits in a row,
  and a collision or a needed wait that's blamed on that pair starts the count again. Only a collision
  teaches a new pair.
- An ideal load ignores the policy and what `learn` learns. It waits for just those stores of unknown
  address that would give it a byte if the instructions in flight ran one at a time, in the order
  fetched, even on a wrong path. A store gives no byte that's overwritten between it and the load.
- An ideal load has no timer, since it isn't the policy that holds it, and giving up would break rule 7.
- An ideal load's stores are chosen for the address that it would have in that order. If an earlier
  load's stale value makes it collide, it's redone and charged like any other.
- `--ideal` takes `all`, or loads' positions in decimal with commas between them. Repeats and leading
  zeros are harmless. A sign, a space, an empty item or `all` among positions makes the list malformed.
  That, or the first position that holds no load, is named and refused with exit code 2.
- `worth` picks each row's load from all those, not yet ideal, that the run so far charges with a
  needless wait or a collision. It takes the one that leaves the fewest cycles, and on a tie the lowest
  position, even if that saves nothing or costs cycles.
- Pairs are listed by their total cost, and ties by the load's position and then the store's.
- The window holds at most 64 instructions. Any number of loads may read in one cycle, and a forwarded
  read takes as long as one from memory.
- Each branch has a two-bit counter, which changes when it retires. At first, only a branch that goes
  backward or to itself is predicted to be taken.
- Arithmetic wraps, and a shift uses its count modulo 64. Dividing by zero gives all ones, and its
  remainder is the dividend. No instruction faults.
- A later `.data` overwrites an earlier.
- Bytecode is refused if it's shorter or longer than its header says, or if a field that its
  instruction doesn't use isn't zero. It has no checksum. The first version's files are still read,
  but never written.
- A program has at most 2^32 - 1 instructions, which is all that bytecode can count. Longer text is
  refused.
- A run panics if a count of cycles, instructions or costs passes 2^56, which is the one exception to
  rule 6.
- Without `--limit`, an endless program runs until it's interrupted. A run stops at the end of the
  cycle in which it reaches the limit, so a cancellation in that cycle counts. Whatever is still in
  flight then is dropped, and doesn't count as canceled.
- A file begins as bytecode does if it has all four of either version's first bytes. `assemble` looks
  once its whole program has arrived, just before it saves.
- `assemble` also refuses an `--out` of bytecode that is its program's file, if that's named, or is
  redirected to standard input for reading only and hasn't been read from.
- `--out` is standard output if it's /dev/stdout, /dev/fd/1 or /proc/self/fd/1, or a link straight to
  one of those, and likewise for standard error. Those are written even if they're redirected to a file
  of text. By any other name, that file is judged like any other.
