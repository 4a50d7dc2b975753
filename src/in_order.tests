import ./isa { Instruction }

// Adds up the three bytes at address 0, and stores the sum at address 8.
fn summing() -> Program {
  code: List<Instruction> = [
    Instruction { opcode: :set, destination: 1, constant: 3 },
    Instruction { opcode: :load1, destination: 2, right: 1, constant: -1 },
    Instruction { opcode: :add, destination: 3, left: 3, right: 2 },
    Instruction { opcode: :subtract, destination: 1, left: 1, constant: 1 },
    Instruction { opcode: :if_not_equal, left: 1, constant: 1 },
    Instruction { opcode: :store2, left: 3, constant: 8 },
    Instruction { opcode: :halt },
    Instruction { opcode: :set, destination: 4, constant: 1 },
  ]

  Program { code, data: [100, 200, 3] }
}

test "a loop runs until it halts" {
  state = run(summing())
  expect state.registers[..5] == [0, 0, 100, 303, 0]
  expect state.memory.bytes[8..10] == [0x2f, 1]
}

test "a limit stops it early" { expect run(summing(), 3).registers[..4] == [0, 3, 3, 3] }

test "r0 stays zero" {
  expect run(Program { code: [Instruction { opcode: :set, constant: 5 }] }).registers[0] == 0
}
