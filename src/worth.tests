import ./assembler { assemble }
import ./helpers { chasing_program, crowded_program, some_loads }
import ./pipeline { Capacity }
import ./plain_pipeline { run_model }
import ./policy { Policy }

// This follows the rule's own words, on the plain model of the pipeline.
fn plain_picks(program: Program, policy: Policy, take design: Design, limit: Size) -> List<Pick> {
  var picks = List<Pick>()
  loop {
    pairs = run_model(program, policy, design, limit).tally.pairs
    var best: Pick? = none
    for load in 0..program.code.size {
      is_charged = pairs.any((pair, costs) => {
        pair.load == load and costs.needless_waits.times + costs.collisions.times > 0
      })

      if not is_charged or design.ideal.has(load) { continue }
      trial = Design { ..design, ideal: Set.of(design.ideal.keys() + [load]) }
      cycles = run_model(program, policy, trial, limit).cycle
      if best is some(kept) and kept.cycles <= cycles { continue }
      best = Pick { load, cycles }
    }

    pick = best else return picks
    picks.push(pick)
    design.ideal.add(pick.load)
  }
}

type Top = Int where 0 <= it <= 6

test "the picks are the plain model's" (seed: u64, window: Capacity, top: Top, has_ideal: Bool) {
  set_time_limit(120s)
  program = if seed % 2 == 0 { crowded_program(seed) } else { chasing_program(seed) }
  ideal = if has_ideal { some_loads(program, seed) } else { Set<Pc>() }
  design = Design { window, ideal, max_wait: each(none, Int(seed % 25)) }
  worth = assess(program, design, 60, top)
  for i, policy in Policy.all {
    expect worth.ideal_cycles
      == run_model(program, policy, Design { window, ideal: program.loads() }, 60).cycle
    expect worth.rankings[i].run.cycles == run_model(program, policy, design, 60).cycle
    expect worth.rankings[i].picks == plain_picks(program, policy, design, 60).first_items(top)
  }
}

test "picks that aren't cut short leave nothing lost" (seed: u64, machine: Design, limit: u8) {
  set_time_limit(120s)
  program = if seed % 2 == 0 { crowded_program(seed) } else { chasing_program(seed) }
  for design in [
    machine,
    Design { patience: 2 },
    Design { patience: 2, max_wait: Int(seed % 25) },
  ] {
    worth = assess(program, design, limit, program.code.size)
    for ranking in worth.rankings {
      expect (ranking.picks.last()?.cycles else ranking.run.cycles) == worth.ideal_cycles
    }
  }
}

test "every candidate is tried, however many there are, and a tie goes to the lowest" {
  // Each load is held needlessly, and only the last one delays anything that matters.
  count = 2 * batch_size + 1
  block = "div r1, r1, 1\nst1 [r1], r0\nld1 r2, [8]\n"
  program = assemble("{block.repeat(count)}div r2, r2, 1")
  picks = assess(program, Design {}, none, 2).rankings[0].picks
  expect picks.map(pick => pick.load) == [3 * count - 1, 2]
  expect picks[1].cycles == picks[0].cycles
}
