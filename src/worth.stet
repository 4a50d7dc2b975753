// Finds what loads really cost, by running a program again with one more of them ideal each time.
import parallel
import ./comparison { Run, compare, rerun }
import ./isa { Pc, Program }
import ./meaning { is_result }
import ./pipeline { Design }
import ./policy { Policy }

// How many candidates are tried side by side. Only the best of their runs is kept after that.
const batch_size = 64

// A load, and the cycles that are left when it's ideal as well as those picked before it.
pub data Pick { load: Pc, cycles: Size }

// A policy's run with the given design, and the loads to make ideal.
pub data Ranking { run: Run, picks: List<Pick> }

// Whether every pick is in a program of this size.
pub spec fn Ranking.is_about(self, code_size: Int) -> Bool {
  every pick in @picks { pick.load < code_size }
}

// `ideal_cycles` is with every load ideal. The rankings are in the order of `Policy.all`.
pub data Worth { ideal_cycles: Size, rankings: List<Ranking> }

// Picks up to `top` loads for each policy.
pub fn assess(program: Program, design: Design, limit: Size?, top: Size) -> Worth {
  claim result.rankings.size == Policy.all.size
  claim every ranking in result.rankings { ranking.is_about(program.code.size) }

  runs = compare(program, design, limit)

  // No load heeds the policy, so any of them will do.
  ideal = rerun(program, runs[0], Design { ..design, ideal: program.loads() }, limit)
  rankings = parallel.map(runs, run => rank(program, run, design, limit, top))
  Worth { ideal_cycles: ideal.cycles, rankings }
}

fn rank(program: Program, first: Run, take design: Design, limit: Size?, top: Size) -> Ranking {
  proved require is_run_of(program, limit, first)
  claim result.is_about(program.code.size) and result.picks.size <= top

  var picks = List<Pick>(), run = first
  while picks.size < top {
    best = best_trial(program, run, design, limit) else break
    picks.push(Pick { load: best.load, cycles: best.run.cycles })
    design.ideal.add(best.load)
    run = best.run
  }

  Ranking { run: first, picks }
}

spec fn is_run_of(program: Program, limit: Size?, run: Run) -> Bool {
  is_result(program, limit, run.state) and run.tally.is_about(program.code.size)
}

// A run with one more load ideal.
type Trial { load: Pc, run: Run }

// Tries each load that the run charges and that isn't ideal yet, if there are any.
fn best_trial(program: Program, run: Run, design: Design, limit: Size?) -> Trial? {
  proved require is_run_of(program, limit, run)
  claim if result is some(best) { best.is_valid(program, limit, design) }

  candidates = run.tally.charged_loads().difference(design.ideal).keys()
  var best: Trial? = none
  prove every load in candidates { load < program.code.size and not design.ideal.has(load) }
  for start in 0..candidates.size by batch_size {
    batch = candidates[start..].first_items(batch_size)
    trials = parallel.map(batch, load => try_ideal(program, run, design, limit, load))
    for trial in trials {
      if best is some(kept) and kept.beats(trial) { continue }
      best = trial
    }
  }

  best
}

fn try_ideal(program: Program, run: Run, take design: Design, limit: Size?, load: Pc) -> Trial {
  proved require is_run_of(program, limit, run)
  claim result.load == load and is_run_of(program, limit, result.run)

  design.ideal.add(load)
  Trial { load, run: rerun(program, run, design, limit) }
}

fn Trial.beats(self, other: Trial) -> Bool { (@run.cycles, @load) < (other.run.cycles, other.load) }

spec fn Trial.is_valid(self, program: Program, limit: Size?, design: Design) -> Bool {
  @load < program.code.size and not design.ideal.has(@load) and is_run_of(program, limit, @run)
}
