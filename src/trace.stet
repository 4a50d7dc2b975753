// Prints a line for each instruction as it retires or is canceled.
import ./events { Cause, Effect, Event, Origin }
import ./isa { Instruction }
import ./listing { assembly }
import ./memory { Span, lane }
import ./policy { Wait }

pub const heading = "number  fetched   ended  instruction\n"

pub fn line(code: [Instruction], event: Event) -> Text {
  require event.pc < code.size
  claim never panics

  note = match event.fate {
    :retired(effect) => describe_effect(effect)
    :canceled(cause) => describe_cause(cause)
  }

  times = "{"#{event.number}".pad_start(6)} {"{event.fetched}".pad_start(8)} {"{event.cycle}".pad_start(7)}"
  instruction = "{event.pc}: {assembly(code[event.pc])}"
  if note.is_empty() {
    "{times}  {instruction}\n"
  } else {
    "{times}  {instruction.pad_end(25)} {note}\n"
  }
}

fn describe_cause(cause: Cause) -> Text {
  match cause {
    :misprediction(branch) => "canceled: #{branch} was mispredicted"
    :collision(load, store) => "canceled: #{load} collided with #{store}"
  }
}

fn describe_effect(effect: Effect) -> Text {
  match effect {
    :other => ""
    :stored(span, value) => "wrote {describe_bytes(span, value)}"
    :loaded(span, value, origins, waits) => {
      sources = origins.map(describe_origin).join(" ")
      "read {describe_bytes(span, value)} from {sources}{waits.map(describe_wait).join("")}"
    }
  }
}

fn describe_bytes(span: Span, value: u64) -> Text {
  "{List.filled_by(span.size, i => lane(value, i).hex(2)).join(" ")} at 0x{span.address.hex(1)}"
}

fn describe_origin(origin: Origin) -> Text {
  match origin {
    :memory => "mem"
    :store(number) => "#{number}"
  }
}

fn describe_wait(wait: Wait) -> Text {
  how = if wait.is_needed { "held" } else { "held needlessly" }
  "; {how} {wait.cycles.with_noun("cycle", "cycles")} for the store at {wait.pair.store}"
}
