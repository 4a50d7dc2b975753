import ./assembler { assemble }
import ./helpers { crowded_program }
import ./in_order

const source = "set r1, 0x0201\nst2 [8], r1\nst1 [9], r1\nld4 r2, [8]"
const word = Span { address: 8, size: 4 }
const sources: List<Origin> = [:store(1), :store(2), :memory, :memory]

fn retirement(number: Number, take effect: Effect) -> Event {
  Event { number, pc: number, fetched: 0, cycle: 9, fate: :retired(effect) }
}

fn true_trace() -> List<Event> {
  [
    retirement(0, :other),
    retirement(1, :stored(Span { address: 8, size: 2 }, 0x0201)),
    retirement(2, :stored(Span { address: 9, size: 1 }, 0x0201)),
    retirement(3, :loaded(word, 0x0101, sources, [])),
  ]
}

// Returns the position of the first event that's refused.
fn first_refused(trace: [Event], limit: Size? = none) -> Int? {
  program = assemble(source)
  var referee = Referee.new(program, limit)
  for at, event in trace {
    if not referee.accepts(event) { return at }
  }

  none
}

test "a true trace is accepted, whatever was canceled on the way" {
  var trace = true_trace()
  trace.insert(1, Event { ..trace[3], fate: :canceled(:misprediction(0)) })
  expect first_refused(trace) is none
}

test "an instruction that did something else is refused" {
  (at, effect) = each(
    (0, Effect.stored(Span { address: 0x0201, size: 8 }, 0)),
    (0, :loaded(Span { address: 0x0201, size: 8 }, 0, List.filled(8, Origin.memory), [])),
    (1, :other),
    (1, :stored(Span { address: 9, size: 2 }, 0x0201)),
    (1, :stored(Span { address: 8, size: 2 }, 0x0202)),
    (3, :other),
    (3, :loaded(word, 0x0201, sources, [])),
    (3, :loaded(Span { address: 8, size: 2 }, 0x0101, sources[..2], [])),
    (3, :loaded(word, 0x0101, sources[..3], [])),
    (3, :loaded(word, 0x0101, [:store(1), :store(1), :memory, :memory], [])),
    (3, :loaded(word, 0x0101, [:store(1), :store(2), :store(2), :memory], [])),
  )
  var trace = true_trace()
  trace[at] = retirement(at, effect)
  expect first_refused(trace) == at
}

test "an instruction that's out of turn, past the end or past the limit is refused" {
  trace = true_trace()
  expect first_refused([Event { ..trace[0], number: 1 }]) == 0
  expect first_refused([Event { ..trace[0], pc: 1 }]) == 0
  expect first_refused(trace + [retirement(4, :other)]) == 4
  expect first_refused(trace, 3) == 3
}

test "a trace has to go on to the end, and leave the right registers and memory" {
  program = assemble(source)
  var referee = Referee.new(program, none)
  for count, event in true_trace() {
    expect not referee.accepts_ending(in_order.run(program, count))
    expect referee.accepts(event)
  }

  var state = in_order.run(program)
  expect referee.accepts_ending(state)
  if each(true, false) { state.registers[2] += 1 } else { state.memory.write(word, 0) }
  expect not referee.accepts_ending(state)
}

test "every policy's real trace is accepted, and passed on whole" (seed: u64, design: Design) {
  program = crowded_program(seed)
  for policy in Policy.all {
    var pipeline = Pipeline.new(program, policy, design, 200)
    var expected = List<Event>(), passed_on = List<Event>()
    pipeline.run_with_trace(event => expected.push(event))
    follow(program, policy, design, 200, event => passed_on.push(event))
    expect passed_on == expected
  }
}
