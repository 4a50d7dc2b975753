// Runs one program under every policy.
import parallel
import ./count
import ./in_order
import ./isa { Program, State }
import ./meaning { has_one_result, is_result }
import ./pipeline { Design, Pipeline }
import ./policy { Policy }
import ./tally { Tally }

pub data Run {
  policy: Policy,
  cycles: Size,
  instructions: Size,
  has_ended: Bool,
  tally: Tally,
  state: State,
}

// Returns a run for each policy, in the order of `Policy.all`.
pub fn compare(program: Program, design: Design, limit: Size?) -> List<Run> {
  // The spec's third rule.
  claim result.size == Policy.all.size
  claim every i in 0..result.size {
    result[i].policy == Policy.all[i] and result[i].state == result[0].state
  }

  claim every run in result { is_result(program, limit, run.state) }
  claim every run in result { run.tally.is_about(program.code.size) }

  runs = parallel.map(Policy.all, policy => run_policy(program, policy, design, limit))
  expected = in_order.run(program, limit)

  // So the claims don't rest on the check below, which is kept as a second line of defense.
  prove every run in runs { run.state == expected } by {
    has_one_result(program, limit, run.state, expected)
  }

  // Timings that come with a wrong answer are worthless, so they're never reported.
  for run in runs {
    if run.state != expected { panic("a policy changed the program's result") }
  }

  runs
}

// Runs the same policy afresh with another design.
pub fn rerun(program: Program, earlier: Run, design: Design, limit: Size?) -> Run {
  proved require is_result(program, limit, earlier.state)

  // No design changes the final registers or memory, whichever loads it makes ideal.
  claim result.policy == earlier.policy and result.state == earlier.state
  claim is_result(program, limit, result.state) and result.tally.is_about(program.code.size)
  claim never panics except [count.overflowed]

  run = run_policy(program, earlier.policy, design, limit)

  // A program has one result, so the check below never fails. It's a second line of defense.
  proof has_one_result(program, limit, run.state, earlier.state)
  if run.state != earlier.state { panic("a design changed the program's result") }
  run
}

fn run_policy(program: Program, policy: Policy, design: Design, limit: Size?) -> Run {
  claim result.policy == policy and is_result(program, limit, result.state)
  claim result.tally.is_about(program.code.size)
  claim never panics except [count.overflowed]

  var pipeline = Pipeline.new(program, policy, design, limit)
  pipeline.run()
  Run {
    policy,
    cycles: pipeline.cycle,
    instructions: pipeline.retired,
    has_ended: pipeline.has_ended(),
    tally: pipeline.tally,
    state: pipeline.state,
  }
}
