import ./assembler { assemble }
import ./helpers { crowded_program, valid_program }
import ./in_order
import ./isa { Opcode }

fn cycles(source: Str, design: Design = Design {}) -> Int {
  program = assemble(source)
  var pipeline = Pipeline.new(program, design)
  pipeline.run()
  expect pipeline.state == in_order.run(program)
  pipeline.cycle
}

fn expect_in_order_result(program: Program, design: Design, limit: Size) {
  var pipeline = Pipeline.new(program, design, limit)
  pipeline.run()
  expect pipeline.state == in_order.run(program, limit)
}

test "every latency fits in the calendar" { expect 1 <= each(Opcode.all).latency < calendar_size }

test "an instruction is fetched, starts, finishes and retires in four cycles" {
  expect cycles("") == 0
  expect cycles("set r1, 1") == 4
  expect cycles("ld1 r1, [0]") == 4 + read_latency
}

test "instructions overlap unless one needs another, or the window is full" {
  expect cycles("div r1, r0, 1\ndiv r2, r0, 1") == 23
  expect cycles("div r1, r0, 1\ndiv r2, r1, 1") == 43
  expect cycles("div r1, r0, 1\ndiv r2, r0, 1", Design { width: 1 }) == 24
  expect cycles("div r1, r0, 1\ndiv r2, r0, 1", Design { window: 1 }) == 45
}

test "a store on a mispredicted path never reaches memory" {
  program = assemble("div r1, r0, 1\nbeq r1, r0, end\nset r2, 7\nst1 [0], r2\nld1 r3, [0]\nend:")
  var pipeline = Pipeline.new(program, Design {}), was_forwarded = false
  while not pipeline.is_done() {
    pipeline.step()
    was_forwarded = was_forwarded or pipeline.entries[4].value == 7
    expect pipeline.state.memory.bytes[0] == 0
  }

  expect was_forwarded and pipeline.state == program.initial_state()
}

test "crowded loads and stores give the in-order result" (seed: u64, design: Design) {
  expect_in_order_result(crowded_program(seed), design, 300)
  expect_in_order_result(crowded_program(seed), Design {}, 300)
}

test "any program gives the in-order result" (
  drafts: List<Instruction>,
  data: List<u8>,
  design: Design,
  limit: u8,
) {
  expect_in_order_result(valid_program(drafts, data), design, limit)
}
