// Follows one policy, and checks what it does against the program run in order. A trace may never
// end, so each instruction is checked as it retires, as well as the state at the end.
import ./events { Effect, Event, Number, Origin }
import ./in_order { Interpreter }
import ./isa { Instruction, Program, State }
import ./memory { Span, memory_size }
import ./pipeline { Design, Pipeline }
import ./policy { Policy }

// Passes on each instruction as it retires or is canceled. A line that's wrong is never passed on.
pub fn follow<E>(
  program: Program,
  policy: Policy,
  design: Design,
  limit: Size?,
  observe: fn(Event) fails E,
) {
  var pipeline = Pipeline.new(program, policy, design, limit), referee = Referee.new(program, limit)
  pipeline.run_with_trace(event => {
    if not referee.accepts(event) { panic("a policy changed what an instruction did") }
    observe(event)
  })

  if not referee.accepts_ending(pipeline.state) { panic("a policy changed the program's result") }
}

type Referee {
  code: [Instruction],
  interpreter: Interpreter,
  newest_stores: List<Number?>,  // for each address
} where newest_stores.size == memory_size

fn Referee.new(program: Program, limit: Size?) -> Referee {
  Referee {
    code: program.code,
    interpreter: Interpreter.new(program, limit),
    newest_stores: List.filled(memory_size, none),
  }
}

// An instruction that retires has to be the next one in order, and to have done the same.
fn Referee.accepts(edit self, event: Event) -> Bool {
  :retired(effect) = event.fate else return true
  if @interpreter.is_done() { return false }
  if event.number != @interpreter.completed or event.pc != @interpreter.pc { return false }
  if not @is_next_effect(effect) { return false }

  if effect is :stored(span, _) {
    for i in 0..span.size { @newest_stores[span.address_of(i)] = event.number }
  }

  @interpreter.step()
  true
}

fn Referee.is_next_effect(self, effect: Effect) -> Bool {
  instruction = @code[@interpreter.pc]
  State { registers, memory } = @interpreter.state
  form = instruction.opcode.form
  expected_span = instruction.span(registers[instruction.right])
  match effect {
    :other => form is not :load | :store
    :stored(span, value) =>
      form == :store and span == expected_span and value == registers[instruction.left]
    :loaded(span, value, origins, _) => form == :load
      and span == expected_span
      and value == memory.read(span)
      and @are_newest_stores(origins, span)
  }
}

// Whether a byte comes from memory depends on the timing, so only the stores that are named count.
fn Referee.are_newest_stores(self, origins: [Origin], span: Span) -> Bool {
  if origins.size != span.size { return false }
  for i, origin in origins {
    if origin is :store(number) and @newest_stores[span.address_of(i)] != number { return false }
  }

  true
}

fn Referee.accepts_ending(self, state: State) -> Bool {
  @interpreter.is_done() and state == @interpreter.state
}
