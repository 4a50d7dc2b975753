import ./assembler { assemble }
import ./helpers { valid_program }

test "a listing assembles to the same program" (drafts: List<Instruction>, data: List<u8>) {
  program = valid_program(drafts, data)
  expect assemble(listing(program)) == program
}

test "rows of zeros are left out" {
  expect listing(assemble("top: ld2 r1, [r2-4]\nbne r1, r0, top\n.data 32 7 0")) == """
    ld2 r1, [r2-4]               ; 0
    bne r1, r0, 0                ; 1
    .data 0x0020 0x07 0x00

    """
}
