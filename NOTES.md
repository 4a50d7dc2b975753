# Notes

## Open questions
SPEC.md is a short brief, so these were decided here.

- **What is a "byte program"?** It's taken to be bytecode in a file. Nobody wants to write that by
  hand, so the command also reads assembly text, and converts between the two.
- **Does "never wait" wait for a store's value?** Yes. The policies only differ over stores whose
  address is unknown. A load that's known to need a store's bytes waits for them under all three.
- **Is it a collision if the late store writes the value that the load already has?** Yes. Only
  addresses are compared, a byte at a time.

## Rules that must always hold
1. Each byte of a completed load comes from the newest earlier store to that address, or from memory
   if there is none.
2. A canceled store never reaches memory.
3. All three policies finish with the same registers and memory, which are those of running the
   program one instruction at a time.
4. A load that went too early is redone with everything after it, and a load whose bytes all came
   from the right places never counts as a collision.
5. The report blames the right pair of instructions, and never calls a wait needless if it prevented
   a collision.
6. A damaged program is refused with a reason, and no program crashes the emulator.
