// Runs one program under every policy.
import parallel
import ./in_order
import ./isa { Program, State }
import ./pipeline { Design, Pipeline }
import ./policy { Policy }
import ./tally { Tally }

pub data Run {
  policy: Policy,
  cycles: Size,
  instructions: Size,
  has_ended: Bool,
  tally: Tally,
  state: State,
}

// Returns a run for each policy, in the order of `Policy.all`.
pub fn compare(program: Program, design: Design, limit: Size?) -> List<Run> {
  runs = parallel.map(Policy.all, policy => run_policy(program, policy, design, limit))
  expected = in_order.run(program, limit)

  // Timings that come with a wrong answer are worthless, so they're never reported.
  for run in runs {
    if run.state != expected { panic("a policy changed the program's result") }
  }

  runs
}

fn run_policy(program: Program, policy: Policy, design: Design, limit: Size?) -> Run {
  var pipeline = Pipeline.new(program, policy, design, limit)
  pipeline.run()
  Run {
    policy,
    cycles: pipeline.cycle,
    instructions: pipeline.retired,
    has_ended: pipeline.has_ended(),
    tally: pipeline.tally,
    state: pipeline.state,
  }
}
