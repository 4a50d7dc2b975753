import ./assembler { assemble }
import ./helpers { chasing_program, crowded_program, some_loads, valid_program }
import ./in_order
import ./isa { Opcode }
import ./plain_pipeline { run_model }
import ./tally { Cost, PairCosts }

data Figures { cycles: Size, tally: Tally }

// Runs a program, and checks that it leaves the registers and memory that it would in order.
fn checked_run(program: Program, policy: Policy, design: Design, limit: Size?) -> Figures {
  var pipeline = Pipeline.new(program, policy, design, limit)
  pipeline.run()
  expect pipeline.state == in_order.run(program, limit)
  Figures { cycles: pipeline.cycle, tally: pipeline.tally }
}

fn expect_in_order_result(program: Program, design: Design, limit: Size) {
  for policy in Policy.all { _ = checked_run(program, policy, design, limit) }
}

fn expect_models_costs(program: Program, design: Design, limit: Size) {
  for policy in Policy.all {
    model = run_model(program, policy, design, limit)
    expect checked_run(program, policy, design, limit)
      == Figures { cycles: model.cycle, tally: model.tally }
  }
}

// Agreeing with the model about a kind of cost means little if the runs hardly have any.
fn expect_every_kind_of_cost(costs: [PairCosts]) {
  expect costs.sum(each => each.collisions.times) > 200
  expect costs.sum(each => each.needed_waits.times) > 200
  expect costs.sum(each => each.needless_waits.times) > 200
}

// Runs assembly text to its end.
fn figures_of(source: Str, policy: Policy, design: Design = Design {}) -> Figures {
  checked_run(assemble(source), policy, design, none)
}

fn cycles(source: Str, design: Design = Design {}) -> Int {
  figures_of(source, :wait, design).cycles
}

fn tally_of(source: Str, policy: Policy, design: Design = Design {}) -> Tally {
  figures_of(source, policy, design).tally
}

// Returns each pair's load, store and costs.
fn costs_of(
  source: Str,
  policy: Policy,
  design: Design = Design {},
) -> List<(Int, Int, PairCosts)> {
  tally_of(source, policy, design).pairs.map((pair, costs) => (pair.load, pair.store, costs))
}

fn needed(cycle_count: Size) -> PairCosts {
  PairCosts { needed_waits: Cost { times: 1, total: cycle_count } }
}

fn needless(cycle_count: Size) -> PairCosts {
  PairCosts { needless_waits: Cost { times: 1, total: cycle_count } }
}

fn collided(canceled: Size) -> PairCosts {
  PairCosts { collisions: Cost { times: 1, total: canceled } }
}

fn with_ideal(loads: [Pc]) -> Design { Design { ideal: Set.of(loads) } }
fn with_timer(max_wait: MaxWait) -> Design { Design { max_wait } }

type Small = Int where 1 <= it <= 6

// Returns a generated program of each kind, with a machine to run it on.
fn crowded_and_chasing(
  seed: u64,
  for_crowded: Design,
  for_chasing: Design = Design {},
) -> List<(Program, Design)> {
  [(crowded_program(seed), for_crowded), (chasing_program(seed), for_chasing)]
}

// Instruction 2 stores four bytes at 8, but its address takes a division.
const slow_store = "set r2, -1\ndiv r1, r0, 1\nst4 [r1+8], r2\n"

// Timing, collisions, waits and learning, on programs that are worked by hand.

test "every latency fits in the calendar" { expect 1 <= each(Opcode.all).latency < calendar_size }

test "an instruction is fetched, starts, finishes and retires in four cycles" {
  expect cycles("") == 0
  expect cycles("set r1, 1") == 4
  expect cycles("ld1 r1, [0]") == 4 + read_latency
}

test "instructions overlap unless one needs another, or the window is full" {
  expect cycles("div r1, r0, 1\ndiv r2, r0, 1") == 23
  expect cycles("div r1, r0, 1\ndiv r2, r1, 1") == 43
  expect cycles("div r1, r0, 1\ndiv r2, r0, 1", Design { width: 1 }) == 24
  expect cycles("div r1, r0, 1\ndiv r2, r0, 1", Design { window: 1 }) == 45
}

test "a store on a mispredicted path never reaches memory" {
  program = assemble("div r1, r0, 1\nbeq r1, r0, end\nset r2, 7\nst1 [0], r2\nld1 r3, [0]\nend:")
  var pipeline = Pipeline.new(program, each(Policy.all), Design {}), was_forwarded = false
  while not pipeline.is_done() {
    pipeline.step()
    was_forwarded = was_forwarded or pipeline.entries[4].value == 7
    expect pipeline.state.memory.bytes[0] == 0
  }

  expect was_forwarded and pipeline.state == program.initial_state()
}

test "a load that went too early is redone, with everything after it" {
  tally = tally_of("{slow_store}ld1 r3, [20]\nld4 r4, [11]\nst1 [30], r4\nld1 r5, [8]", :never_wait)
  expect tally.pairs.keys() == [Pair { load: 4, store: 2 }]
  expect tally.pairs.values()[0].collisions == Cost { times: 1, total: 3 }
  expect tally.canceled_stores == 1
}

test "a load isn't redone for a store that's beside it, after it or covered" {
  rest = each(
    "ld8 r3, [0]",
    "ld8 r3, [12]",
    "st2 [10], r0\nld4 r3, [10]",
    "st1 [10], r0\nst2 [11], r0\nld4 r3, [10]",
  )
  expect tally_of(slow_store + rest, :never_wait).pairs.is_empty()
  expect tally_of("ld4 r3, [8]\n{slow_store}", :never_wait).pairs.is_empty()
}

test "one byte that isn't covered is enough for a collision" {
  expect tally_of("{slow_store}st2 [8], r0\nst1 [11], r0\nld4 r3, [8]", :never_wait).pairs.keys()
    == [Pair { load: 5, store: 2 }]
}

test "a load waits for the value of a store that it's known to need" {
  expect tally_of("div r1, r0, 0\nst1 [8], r1\nld2 r2, [7]", each(Policy.all)).pairs.is_empty()
}

test "a load that passes an unrelated store saves time" {
  source = "{slow_store}ld1 r3, [20]\ndiv r3, r3, 1"
  expect figures_of(source, :wait).cycles == 47 and figures_of(source, :never_wait).cycles == 27
}

test "a wait is needed only if the store gives the load a byte" {
  expect costs_of("{slow_store}ld1 r3, [11]", :wait) == [(3, 2, needed(20))]
  expect costs_of("{slow_store}ld1 r3, [12]", :wait) == [(3, 2, needless(20))]
  expect costs_of("{slow_store}st1 [11], r0\nld1 r3, [11]", :wait) == [(4, 2, needless(19))]
}

test "a wait that outlasts its reason is split between two stores" {
  source = "{slow_store}mul r4, r1, 1\nst1 [r4+20], r2\n"
  expect costs_of("{source}ld1 r3, [8]", :wait) == [(5, 2, needed(19)), (5, 4, needless(4))]
  expect costs_of("{source}ld1 r3, [20]", :wait) == [(5, 4, needed(23))]
}

// Each of 100 rounds has a slow store (instruction 3), a load that's never near it, and a load that
// collides with it in the first `colliding` rounds.
fn rounds(colliding: Int) -> Text {
  """
           set r9, 100
    round: div r1, r8, {colliding}
           shl r2, r1, 4
           st1 [r2+8], r8
           ld1 r3, [0]
           ld1 r4, [8]
           add r8, r8, 1
           bne r8, r9, round
    """
}

test "learning collides once, and holds back only the load that did" {
  [(5, 3, costs)] = costs_of(rounds(100), :learn) else panic("expected one pair")
  expect costs.collisions.times == 1 and costs.needless_waits.times == 0
  expect figures_of(rounds(100), :learn).cycles < figures_of(rounds(100), :never_wait).cycles
}

test "learning gives up on a pair that has stopped colliding" {
  // This window never holds two rounds, so each wait is for the same round's store.
  tally = tally_of(rounds(1), :learn, Design { window: 7, patience: 5 })
  expect tally.pairs.values().map(costs => (costs.collisions.times, costs.needless_waits.times))
    == [(1, 5)]
}

test "a pair holds a load after its store in the very cycle in which it's learned" {
  // Each loop runs twice. The second load collides with the first store just as the first load gets
  // its address, and that one would go on to collide with the second store.
  source = """
            div r1, r0, 1
            div r2, r0, 1
    stores: st1 [r1+8], r0
            div r1, r1, 1
            xor r9, r9, 1
            bne r9, r0, stores
    loads:  ld1 r3, [r2+8]
            set r2, 0
            xor r9, r9, 1
            bne r9, r0, loads
    """
  design = Design { penalty: 0 }
  expect tally_of(source, :never_wait, design).pairs.values()[0].collisions.times == 2
  expect tally_of(source, :learn, design).pairs.values()[0].collisions.times == 1
  expect_models_costs(assemble(source), design, 100)
}

// Generated programs.

test "crowded loads and stores give the in-order result" (seed: u64, design: Design) {
  expect_in_order_result(crowded_program(seed), design, 300)
  expect_in_order_result(crowded_program(seed), Design {}, 300)
}

test "any program gives the in-order result" (
  drafts: List<Instruction>,
  data: List<u8>,
  design: Design,
  limit: u8,
) {
  expect_in_order_result(valid_program(drafts, data), design, limit)
}

// The proofs are about runs that end, so they wouldn't notice a pipeline that got stuck. The
// longest gap is for a division that's fetched after a cancellation, and takes two more cycles to
// start and to retire.
test "an instruction retires at least once in each penalty and division" (
  seed: u64,
  design: Design,
) {
  longest_gap = design.penalty + Opcode.divide.latency + 2
  for policy in Policy.all {
    var pipeline = Pipeline.new(crowded_program(seed), policy, design, 200), last_retirement = 0
    while not pipeline.is_done() {
      (cycle, retired) = (pipeline.cycle, pipeline.retired)
      expect cycle - last_retirement <= longest_gap
      pipeline.step()
      if pipeline.retired > retired { last_retirement = cycle }
    }
  }
}

test "the timing and the blame match the plain model's" (
  seed: u64,
  window: Capacity,
  width: Small,
  penalty: Small,
  patience: Small,
) {
  set_time_limit(120s)
  expect_models_costs(
    crowded_program(seed),
    Design { window, width, penalty: penalty - 1, patience },
    150,
  )
}

test "longer runs with a full window match the plain model's, and have every kind of cost" {
  set_time_limit(120s)
  var costs = List<PairCosts>()
  for seed in 0..300 {
    program = crowded_program(u64(seed))
    design = Design { patience: 2 }
    expect_models_costs(program, design, 500)
    costs.append(checked_run(program, :learn, design, 500).tally.pairs.values())
  }

  expect_every_kind_of_cost(costs)
}

// This follows the spec's own words, on what the trace says that each load and store did.
test "each byte comes from the newest earlier store, and only retired stores reach memory" (
  seed: u64,
  policy: Policy,
) {
  program = crowded_program(seed)
  var pipeline = Pipeline.new(program, policy, Design {}, 400)
  var bytes = program.initial_state().memory.bytes, writers = Map<Int, Event>(), count = 0
  pipeline.run_with_trace(event => {
    :retired(effect) = event.fate else return
    expect event.number == count
    count += 1
    match effect {
      :stored(span, value) => for i in 0..span.size {
        address = (Int(span.address) + i) % 65_536
        bytes[address] = value.le_bytes()[i]
        writers[address] = event
      }
      :loaded(span, value, origins, _) => for i in 0..span.size {
        address = (Int(span.address) + i) % 65_536
        expect value.le_bytes()[i] == bytes[address]
        writer = writers.get(address)
        match origins[i] {
          :store(number) => expect writer?.number == number

          // The store has to have retired by the time that the load read.
          :memory => expect (writer?.cycle else 0) < event.cycle - read_latency
        }
      }
      :other => {}
    }
  })

  expect count == 400 and pipeline.state.memory.bytes == bytes
}

// Returns the stores whose addresses are known, oldest first, with the bytes that each one writes.
fn Pipeline.known_stores(self) -> List<(Number, List<Int>)> {
  List
    .filled_by(@window.size, rank => @window.slot_at(rank))
    .filter(slot => has(@unit.stores() & @finished, slot))
    .map(slot => (@number_of(slot), @addresses_of(slot)))
}

fn Pipeline.addresses_of(self, slot: Slot) -> List<Int> {
  span = @unit.accesses.spans[slot]
  List.filled_by(span.size, i => (Int(span.address) + i) % 65_536)
}

// This doesn't say how to find a collision. It looks at what each cycle has left behind.
test "a cycle cancels for one cause, and never blames a store that gives the load nothing" (
  seed: u64,
  width: Capacity,
) {
  for policy in Policy.all {
    var pipeline = Pipeline.new(crowded_program(seed), policy, Design { width }, 400)
    var collisions = 0
    pipeline.is_tracing = true
    while not pipeline.is_done() {
      known_before = pipeline.known_stores()
      pipeline.step()
      causes = replace(edit pipeline.events, []).filter_map(event => {
        if event.fate is :canceled(cause) { cause } else { none }
      })

      expect causes.all(cause => cause == causes[0])
      some(:collision(load, blamed)) = causes.first() else continue
      collisions += 1

      // The load's slot keeps its address until another instruction has executed there.
      addresses = pipeline.addresses_of(pipeline.window.slot_at(load - pipeline.retired))
      stores = pipeline.known_stores()
      suppliers = addresses.filter_map(address => stores.last_where(store => store.1.has(address)))
      expect suppliers.any(store => store.0 == blamed)
      expect suppliers.filter(store => not known_before.has(store)).map(store => store.0).max()
        == blamed
    }

    expect pipeline.tally.pairs.values().sum(costs => costs.collisions.times) == collisions
  }
}

// Ideal loads.

test "an ideal load waits for just the stores that give it a byte, under any policy" {
  policy = each(Policy.all)
  expect costs_of("{slow_store}ld1 r3, [11]", policy, with_ideal([3])) == [(3, 2, needed(20))]
  expect costs_of("{slow_store}ld1 r3, [12]", policy, with_ideal([3])).is_empty()

  // The slow store is overwritten by one whose address isn't known yet either.
  covered = "{slow_store}mul r4, r0, 1\nst1 [r4+11], r0\nld1 r3, [11]"
  expect costs_of(covered, policy, with_ideal([5])) == [(5, 4, needed(3))]
}

test "an ideal load foresees an address that comes through a store and another load" {
  source = "div r1, r0, 1\nadd r1, r1, 40\nst1 [0], r1\nld1 r2, [0]\nst1 [r2], r0\nld1 r3, [40]"
  expect costs_of(source, each(Policy.all), with_ideal([5])) == [(5, 4, needed(23))]
}

test "an ideal load doesn't take a later store for one that has retired from the same slot" {
  // By the time that the load has its address, the last store is in the first one's slot.
  padding = "set r5, 0\n".repeat(slot_count - 3)
  source = "st1 [8], r0\ndiv r1, r0, 1\nld1 r2, [r1+8]\n{padding}st1 [r2+8], r0"
  expect costs_of(source, each(Policy.all), with_ideal([2])).is_empty()
}

test "an ideal load never waits needlessly, or changes the result" (seed: u64, machine: Design) {
  for (program, base) in crowded_and_chasing(seed, machine) {
    design = Design { ..base, ideal: some_loads(program, seed) }
    for policy in Policy.all {
      expect checked_run(program, policy, design, 300).tally.pairs
        .all((pair, costs) => not design.ideal.has(pair.load) or costs.needless_waits.times == 0)
    }
  }
}

test "with every load ideal, nothing collides and the policies agree" (seed: u64, machine: Design) {
  for (program, base) in crowded_and_chasing(seed, machine) {
    design = Design { ..base, ideal: program.loads() }
    expected = checked_run(program, :never_wait, design, 300)
    expect expected.tally.pairs.all(
      (_, costs) => costs == PairCosts { needed_waits: costs.needed_waits }
    )
    expect Policy.all.all(policy => checked_run(program, policy, design, 300) == expected)
  }
}

test "ideal loads match the plain model's" (
  seed: u64,
  window: Capacity,
  width: Small,
  penalty: Small,
) {
  set_time_limit(120s)
  program = crowded_program(seed)
  ideal = some_loads(program, seed)
  expect_models_costs(program, Design { window, width, penalty: penalty - 1, ideal }, 150)
}

test "ideal loads match the plain model's with a full window, where some of them collide" {
  set_time_limit(120s)
  var collisions = 0
  for seed in 0..150 {
    program = chasing_program(u64(seed))
    design = Design { patience: 2, ideal: some_loads(program, u64(seed)) }
    expect_models_costs(program, design, 300)
    for pair, costs in checked_run(program, :never_wait, design, 300).tally.pairs {
      if design.ideal.has(pair.load) { collisions += costs.collisions.times }
    }
  }

  expect collisions > 50
}

// The timer.

test "a store that's known as the time runs out is in time, and one a cycle later collides" {
  expect costs_of("{slow_store}ld1 r3, [11]", :wait, with_timer(20)) == [(3, 2, needed(20))]
  expect costs_of("{slow_store}ld1 r3, [11]", :wait, with_timer(19)) == [(3, 2, collided(1))]
}

test "a load that gives up blames the newest store that's still unknown" {
  // Store 5 is the newest, and is known 19 cycles into the wait. Store 4 takes 4 more.
  source =
    "set r2, -1\ndiv r1, r0, 1\nmul r4, r1, 1\nst1 [r4+20], r2\nst1 [r4+21], r2\nst1 [r1+8], r2\n"
  expect costs_of("{source}ld1 r3, [0]", :wait, with_timer(18)) == [(6, 5, needless(18))]
  expect costs_of("{source}ld1 r3, [0]", :wait, with_timer(19)) == [(6, 4, needless(19))]

  // What a store has made needed stays so.
  expect costs_of("{source}ld1 r3, [8]", :wait, with_timer(19)) == [(6, 5, needed(19))]
  expect costs_of("{source}ld1 r3, [8]", :wait, with_timer(21))
    == [(6, 5, needed(19)), (6, 4, needless(2))]
}

test "a load that's redone has a fresh timer" {
  // It collides with the first store, and then waits all over again for the second.
  source = "{slow_store}div r4, r1, 1\nst1 [r4+20], r2\nld1 r3, [8]"
  expect costs_of(source, :wait, with_timer(5)) == [(5, 2, collided(1)), (5, 4, needless(5))]
}

test "a load that gives up still waits for a value, and can't collide until it has read" {
  // Its second byte comes from a store whose value is later than the slow store's address.
  source = "{slow_store}div r4, r1, 1\nst1 [12], r4\nld2 r3, [11]"
  expect costs_of(source, :wait, with_timer(5)) == [(5, 2, needless(5))]
  expect figures_of(source, :wait, with_timer(5)).cycles == figures_of(source, :never_wait).cycles
}

test "an ideal load never gives up" {
  design = Design { ..with_ideal([3]), max_wait: each(0, 5) }
  expect costs_of("{slow_store}ld1 r3, [11]", each(Policy.all), design) == [(3, 2, needed(20))]
}

// A generated Design's timer is seldom short enough to run out.
type ShortWait = Int where 0 <= it <= 40

// Returns two programs and machines, in which some loads may be ideal.
fn timed_runs(seed: u64, machine: Design, max_wait: MaxWait) -> List<(Program, Design)> {
  crowded_and_chasing(seed, machine, Design { patience: 2 }).map(((program, base)) => {
    ideal = if seed % 3 == 0 { some_loads(program, seed) } else { Set<Pc>() }
    (program, Design { ..base, max_wait, ideal })
  })
}

test "no policy holds a load for longer than the timer" (
  seed: u64,
  machine: Design,
  max_wait: ShortWait,
) {
  for (program, design) in timed_runs(seed, machine, max_wait) {
    expect_in_order_result(program, design, 200)
    for policy in Policy.all {
      var pipeline = Pipeline.new(program, policy, design, 200)
      pipeline.run_with_trace(event => {
        :retired(:loaded(_, _, _, waits)) = event.fate else return
        if design.ideal.has(event.pc) {
          expect waits.all(wait => wait.is_needed)
        } else {
          expect waits.sum(wait => wait.cycles) <= max_wait
        }
      })
    }
  }
}

test "a timer of 0 makes every policy never-wait" (seed: u64, machine: Design) {
  for (program, design) in timed_runs(seed, machine, 0) {
    expected = checked_run(program, :never_wait, Design { ..design, max_wait: none }, 300)
    expect Policy.all.all(policy => checked_run(program, policy, design, 300) == expected)
  }
}

test "a timer changes nothing if it's too long to run out, or every load is ideal" (
  seed: u64,
  machine: Design,
  max_wait: ShortWait,
) {
  for (program, long) in timed_runs(seed, machine, 10_000) {
    for design in [long, Design { ..long, max_wait, ideal: program.loads() }] {
      untimed = Design { ..design, max_wait: none }
      expect Policy.all.all(
        policy => checked_run(program, policy, design, 300)
          == checked_run(program, policy, untimed, 300)
      )
    }
  }
}

test "loads that give up match the plain model's" (
  seed: u64,
  window: Capacity,
  width: Small,
  penalty: Small,
  patience: Small,
  max_wait: ShortWait,
) {
  set_time_limit(120s)
  machine = Design { window, width, penalty: penalty - 1, patience }
  for (program, design) in timed_runs(seed, machine, max_wait) {
    expect_models_costs(program, design, 100)
  }
}

test "each short timer matches the plain model's with a full window, with every kind of cost" {
  set_time_limit(120s)
  var costs = List<PairCosts>()
  for seed in 0..120 {
    for (program, design) in timed_runs(u64(seed), Design { patience: 2 }, seed % 40) {
      expect_models_costs(program, design, 300)
      costs.append(checked_run(program, :wait, design, 300).tally.pairs.values())
    }
  }

  expect_every_kind_of_cost(costs)
}
