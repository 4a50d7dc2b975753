// Lays out what `run` found: the three policies' costs, the instruction pairs that are responsible,
// and how the program ended.
import unicode { format_table }
import ./comparison { Run }
import ./count
import ./isa { Instruction, Pc, Registers }
import ./listing { assembly }
import ./tally { Cost, PairCosts }

table Charge     | title: Str       | unit: Str {
  needed_waits   | "needed waits"   | "cycles held"
  needless_waits | "needless waits" | "cycles held"
  collisions     | "collisions"     | "instructions canceled"
}

fn Charge.of(self, costs: PairCosts) -> Cost {
  match self {
    :needed_waits => costs.needed_waits
    :needless_waits => costs.needless_waits
    :collisions => costs.collisions
  }
}

// Lists up to `top` pairs for each policy's needless waits, and as many for its collisions.
pub fn report(code: [Instruction], runs: [Run], top: Size) -> Text {
  require runs.size > 0
  proved require every run in runs { run.tally.is_about(code.size) }
  claim never panics except [count.overflowed]

  var sections: List<Text> = [summary(runs)]
  for charge in [Charge.needless_waits, :collisions] {
    for run in runs {
      if culprits(code, run, charge, top) is some(section) { sections.push(section) }
    }
  }

  sections.push(ending(runs[0]))
  sections.join("\n")
}

fn summary(runs: [Run]) -> Text {
  var rows: List<List<Text>> = [
    row("", runs, run => run.policy.label),
    row("cycles", runs, run => run.cycles.with_commas()),
    row("instructions per cycle", runs, instructions_per_cycle),
  ]

  for charge in Charge.all {
    rows.append(cost_rows(charge.title, charge.unit, runs, run => total_cost(run, charge)))
  }

  rows.append(
    cost_rows(
      "mispredicted branches",
      "instructions canceled",
      runs,
      run => run.tally.mispredictions,
    )
  )
  rows.push(row("canceled stores", runs, run => run.tally.canceled_stores.with_commas()))
  format_table(rows, [:left, :right, :right, :right])
}

fn row(title: Str, runs: [Run], cell: fn(Run) -> Text) -> List<Text> {
  var cells: List<Text> = [title]
  for run in runs { cells.push(cell(run)) }
  cells
}

fn cost_rows(title: Str, unit: Str, runs: [Run], cost: fn(Run) -> Cost) -> List<List<Text>> {
  [
    row(title, runs, run => cost(run).times.with_commas()),
    row("  {unit}", runs, run => cost(run).total.with_commas()),
  ]
}

fn instructions_per_cycle(run: Run) -> Text {
  if run.cycles == 0 { "-" } else { (F64(run.instructions) / F64(run.cycles)).to_fixed(2) }
}

fn total_cost(run: Run, charge: Charge) -> Cost {
  var sum = Cost {}
  for _, costs in run.tally.pairs {
    Cost { times, total } = charge.of(costs)
    sum = Cost { times: count.plus(sum.times, times), total: count.plus(sum.total, total) }
  }

  sum
}

// Returns a table of the costliest pairs, or none if there's nothing to list.
fn culprits(code: [Instruction], run: Run, charge: Charge, top: Size) -> Text? {
  var pairs = run.tally.pairs.map((pair, costs) => (pair, charge.of(costs)))
  pairs.retain(((_, cost)) => cost.times > 0)
  if pairs.is_empty() or top == 0 { return none }
  pairs.sort_by(((pair, cost)) => (-cost.total, pair.load, pair.store))

  var rows: List<List<Text>> = [["times", charge.unit, "load", "store"]]
  for (pair, cost) in pairs.first_items(top) {
    rows.push([
      cost.times.with_commas(),
      cost.total.with_commas(),
      cite(code, pair.load),
      cite(code, pair.store),
    ])
  }

  rest = if pairs.size > top {
    "and {(pairs.size - top).with_noun("more pair", "more pairs")}\n"
  } else {
    ""
  }

  "{run.policy.label}: {charge.title}\n{format_table(rows, [:right, :right])}{rest}"
}

pub fn cite(code: [Instruction], pc: Pc) -> Text { "{pc}: {assembly(code[pc])}" }

fn ending(run: Run) -> Text {
  "{how_it_ended(run)}\nAll three policies left the same registers and memory.\n"
    + register_table(run.state.registers)
}

pub fn how_it_ended(run: Run) -> Text {
  how = if run.has_ended { "The program ended" } else { "The limit stopped the program" }
  "{how} after {run.instructions.with_noun("instruction", "instructions")}."
}

fn register_table(registers: Registers) -> Text {
  var rows = List<List<Text>>()
  for number, value in registers {
    if value != 0 {
      rows.push(["r{number}", "0x{value.hex(16)}", "{Int.wrap(value)}"])
    }
  }

  format_table(rows, [:left, :left, :right])
}
