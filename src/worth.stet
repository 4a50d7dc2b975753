// Finds what loads really cost, by running a program again with one more of them ideal each time.
import parallel
import ./comparison { Run, compare, rerun }
import ./isa { Pc, Program }
import ./pipeline { Design }

// How many pieces a row's candidates are split into. Each keeps only its best run.
const part_count = 64

// A load, and the cycles that are left when it's ideal as well as those picked before it.
pub data Pick { load: Pc, cycles: Size }

// A policy's run with the given design, and the loads to make ideal.
pub data Ranking { run: Run, picks: List<Pick> }

// `ideal_cycles` is with every load ideal. The rankings are in the order of `Policy.all`.
pub data Worth { ideal_cycles: Size, rankings: List<Ranking> }

// Picks up to `top` loads for each policy.
pub fn assess(program: Program, design: Design, limit: Size?, top: Size) -> Worth {
  runs = compare(program, design, limit)

  // No load heeds the policy, so any of them will do.
  ideal = rerun(program, runs[0], Design { ..design, ideal: program.loads() }, limit)
  rankings = parallel.map(runs, run => rank(program, run, design, limit, top))
  Worth { ideal_cycles: ideal.cycles, rankings }
}

fn rank(program: Program, first: Run, take design: Design, limit: Size?, top: Size) -> Ranking {
  var picks = List<Pick>(), run = first
  while picks.size < top {
    best = best_trial(program, run, design, limit) else break
    picks.push(Pick { load: best.load, cycles: best.run.cycles })
    design.ideal.add(best.load)
    run = best.run
  }

  Ranking { run: first, picks }
}

// A run with one more load ideal.
type Trial { load: Pc, run: Run }

// Tries each load that the run charges, and that isn't ideal yet. It's none if there's no such
// load.
fn best_trial(program: Program, run: Run, design: Design, limit: Size?) -> Trial? {
  candidates = run.tally.charged_loads().difference(design.ideal).keys()
  no_trial: Trial? = none
  parallel.fold(
    candidates.size,
    part_count,
    no_trial,
    (edit best, i) => {
      load = candidates[i]
      var better = design
      better.ideal.add(load)
      keep_better(edit best, Trial { load, run: rerun(program, run, better, limit) })
    },
    (edit best, take other) => {
      if take other is some(trial) { keep_better(edit best, trial) }
    },
  )
}

fn keep_better(edit best: Trial?, take trial: Trial) {
  if best is some(kept) and (kept.run.cycles, kept.load) < (trial.run.cycles, trial.load) { return }
  best = trial
}
