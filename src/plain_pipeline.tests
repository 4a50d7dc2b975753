// A slow and obvious model of the pipeline, which checks its timing and its blame.
//
// It has no masks, and shares only the instruction set with the real code. Each cycle, it looks up
// again which store every byte of every load should come from. A load has collided if that answer
// has changed since it read, and a cycle of waiting was needed if the answer changed after it.
import ./isa { Instruction, Program }
import ./pipeline { Design }
import ./policy { Pair, Policy }
import ./tally { Cost, PairCosts, Tally }

type Stage = unstarted | executing | addressed | reading | finished

type Flight {
  number: Int,  // how many instructions come before it in the run
  pc: Int,
  instruction: Instruction,
  is_taken: Bool,
  stage: Stage = :unstarted,
  due: Int = 0,
  value: u64 = 0,
  addresses: List<Int>? = none,
  is_mispredicted: Bool = false,  // until what follows it has been canceled

  // The rest is for loads. A source is a store's number, or -1 if no store has written the byte.
  blockers: List<Int> = [],
  sources: List<Int> = [],  // as of its latest try to read
  was_held: Bool = false,   // at that try
  needed_cycles: Int = 0,
  held_cycles: Int = 0,
  last_supplier: Int = 0,
  last_blocker: Int = 0,
}

pub type Model {
  program: Program,
  policy: Policy,
  design: Design,
  registers: [u64; 16] = [u64(0); 16],
  written: Map<Int, (u8, Int)> = Map(),  // each byte that a retired store wrote, and its number
  flights: List<Flight> = [],
  counters: Map<Int, Int> = Map(),
  learned: Map<Pair, Int> = Map(),
  pc: Int = 0,
  fetch_resumes: Int = 0,
  retired: Int = 0,
  pub readonly cycle: Int = 0,
  pub readonly tally: Tally = Tally {},
}

pub fn run_model(program: Program, policy: Policy, design: Design, limit: Int) -> Model {
  var model = Model { program, policy, design }
  while model.retired < limit and (model.pc < program.code.size or not model.flights.is_empty()) {
    for _ in 0..design.width {
      if model.retired < limit and model.flights.first()?.stage == Stage.finished { model.retire() }
    }

    for at in 0..model.flights.size {
      if model.flights[at].due == model.cycle { model.finish(at) }
    }

    model.cancel_oldest_mistake()
    for load in 0..model.flights.size { model.try_to_read(load) }
    model.start()
    for _ in 0..design.width { model.fetch() }
    model.cycle += 1
  }

  model
}

fn Model.counter(self, pc: Int) -> Int {
  @counters.get(pc) else if @program.code[pc].constant <= pc { 2 } else { 1 }
}

fn Model.fetch(edit self) {
  if @cycle < @fetch_resumes or @flights.size == @design.window { return }
  instruction = @program.code.get(@pc) else return
  form = instruction.opcode.form
  is_taken = form == :jump or (form == :branch and @counter(@pc) >= 2)
  @flights.push(Flight { number: @retired + @flights.size, pc: @pc, instruction, is_taken })
  @pc = if is_taken {
    instruction.constant
  } else if form == :halt {
    @program.code.size
  } else {
    @pc + 1
  }
}

// Returns what a register holds for the instruction at this position, if that's known yet.
fn Model.register(self, at: Int, register: u8) -> u64? {
  if register == 0 { return 0 }
  writer = @flights[..at].last_where(flight => flight.instruction.destination == register)
    else return @registers[register]
  if writer.stage == :finished { writer.value } else { none }
}

fn Model.left(self, at: Int) -> u64? { @register(at, @flights[at].instruction.left) }
fn Model.right(self, at: Int) -> u64? { @register(at, @flights[at].instruction.right) }

fn Model.start(edit self) {
  var started = 0
  for at in 0..@flights.size {
    opcode = @flights[at].instruction.opcode
    if @flights[at].stage != :unstarted or started == @design.width { continue }
    if @right(at) is none or (@left(at) is none and opcode.form != :store) { continue }
    @flights[at].stage = :executing
    @flights[at].due = @cycle + opcode.latency
    started += 1
  }
}

fn Model.finish(edit self, at: Int) {
  if @flights[at].stage == :reading { @flights[at].stage = :finished }
  if @flights[at].stage != :executing { return }

  Flight { instruction, is_taken, .. } = @flights[at]
  right = @right(at) else panic("it has started")
  addresses = touched(instruction, right)
  @flights[at].stage = :finished
  match instruction.opcode.form {
    :move | :arithmetic =>
      @flights[at].value = instruction.compute(@left(at) else panic("it has started"), right)
    :load => @address_load(at, addresses)
    :store => @address_store(at, addresses)
    :branch if instruction.is_taken(@left(at) else panic("it has started"), right) != is_taken => {
      @flights[at].is_taken = not is_taken
      @flights[at].is_mispredicted = true
    }
    :branch | :jump | :halt => {}
  }
}

fn touched(instruction: Instruction, right: u64) -> List<Int> {
  List.filled_by(
    instruction.opcode.size,
    i => (Int(right % 65_536) + instruction.constant + i).floor_mod(65_536),
  )
}

fn Flight.is_store(self) -> Bool { @instruction.opcode.form == :store }

fn Model.sources(self, at: Int) -> List<Int> {
  (@flights[at].addresses else []).map(address => {
    store = @flights[..at].last_where(
      flight => flight.is_store() and (flight.addresses else []).has(address)
    )
    store?.number else @written.get(address)?.1 else -1
  })
}

fn Model.address_load(edit self, at: Int, take addresses: List<Int>) {
  @flights[at].stage = :addressed
  @flights[at].addresses = addresses
  @choose_blockers(at)
}

fn Model.choose_blockers(edit self, at: Int) {
  load = @flights[at].pc
  unknown = @flights[..at].filter(flight => flight.is_store() and flight.addresses is none)
  @flights[at].blockers = if @design.ideal.has(load) {
    sources = @sources_in_order(at)
    unknown.map(store => store.number).filter(number => sources.has(number))
  } else {
    unknown
      .filter(store => @policy == :wait or @learned.has(Pair { load, store: store.pc }))
      .map(store => store.number)
  }
}

// Runs the instructions in flight one at a time, from the oldest, and returns a load's sources.
fn Model.sources_in_order(self, load: Int) -> List<Int> {
  var registers = @registers, written = Map<Int, (u8, Int)>(), sources = List<Int>()
  for flight in @flights[..load + 1] {
    instruction = flight.instruction
    registers[0] = 0
    (left, right) = (registers[instruction.left], registers[instruction.right])
    match instruction.opcode.form {
      :move | :arithmetic => registers[instruction.destination] = instruction.compute(left, right)
      :store => for i, address in touched(instruction, right) {
        written[address] = (left.le_bytes()[i], flight.number)
      }
      :load => {
        addresses = touched(instruction, right)
        sources = addresses.filter_map(address => written.get(address)?.1)
        registers[instruction.destination] = 0
        for i, address in addresses {
          byte = written.get(address)?.0 else @byte_in_memory(address)
          registers[instruction.destination] |= u64(byte) << (8 * i)
        }
      }
      :branch | :jump | :halt => {}
    }
  }

  sources
}

fn Model.byte_in_memory(self, address: Int) -> u8 {
  @written.get(address)?.0 else @program.data.get(address) else 0
}

fn Model.address_store(edit self, at: Int, take addresses: List<Int>) {
  @flights[at].addresses = addresses
  Flight { number, pc, .. } = @flights[at]
  for edit load in @flights[at + 1..] {
    if load.blockers.has(number) { load.last_blocker = pc }
    load.blockers.retain(blocker => blocker != number)
  }
}

// Looks at what's known when all of the cycle's instructions have finished.
fn Model.cancel_oldest_mistake(edit self) {
  for at in 0..@flights.size {
    Flight { pc, instruction, is_taken, stage, .. } = @flights[at]
    if @flights[at].is_mispredicted {
      @flights[at].is_mispredicted = false
      count(edit @tally.mispredictions, @flights.size - at - 1)
      @cancel_from(at + 1, if is_taken { instruction.constant } else { pc + 1 })
      return
    }

    if instruction.opcode.form != :load or stage is not :reading | :finished { continue }
    newest = @sources(at).filter(source => not @flights[at].sources.has(source)).max() else continue
    @collide(at, newest - @retired)
    return
  }
}

fn Model.collide(edit self, load: Int, store: Int) {
  pair = Pair { load: @flights[load].pc, store: @flights[store].pc }
  count(edit @tally.pairs.get_or_insert(pair, PairCosts {}).collisions, @flights.size - load)
  @cancel_from(load, pair.load)
  if @policy != :learn { return }
  @learned[pair] = @design.patience

  // The pair already applies to a load after the store that got its address in this cycle.
  for at in store + 1..load {
    if @flights[at].stage == :addressed and @flights[at].due == @cycle { @choose_blockers(at) }
  }
}

// Compares whole cycles, so the order of the stores within one can't matter.
fn Model.review_wait(edit self, at: Int, sources: [Int]) {
  if not @flights[at].was_held { return }
  newest = sources.filter(source => not @flights[at].sources.has(source)).max() else return
  @flights[at].needed_cycles = @flights[at].held_cycles
  @flights[at].last_supplier = @flights[newest - @retired].pc
}

// The timer is just the count of the cycles for which the load has been held.
fn Model.give_up_if_late(edit self, at: Int) {
  Flight { pc, held_cycles, .. } = @flights[at]
  if held_cycles != @design.max_wait or @design.ideal.has(pc) { return }
  newest = @flights[at].blockers.max() else return
  @flights[at].last_blocker = @flights[newest - @retired].pc
  @flights[at].blockers = []
}

fn Model.try_to_read(edit self, at: Int) {
  if @flights[at].stage != :addressed { return }
  @give_up_if_late(at)
  sources = @sources(at)
  @review_wait(at, sources)
  @flights[at].sources = sources
  @flights[at].was_held = not @flights[at].blockers.is_empty()
  if @flights[at].was_held {
    @flights[at].held_cycles += 1
    return
  }

  var value = u64(0)
  for i, address in @flights[at].addresses else [] {
    byte = if sources[i] >= @retired {
      store = sources[i] - @retired
      offset = @flights[store].addresses?.find(address) else panic("it writes this address")
      (@left(store) else return).le_bytes()[offset]
    } else {
      @byte_in_memory(address)
    }

    value |= u64(byte) << (8 * i)
  }

  edit load = @flights[at]
  (load.stage, load.value, load.due) = (:reading, value, @cycle + 3)
}

fn Model.cancel_from(edit self, at: Int, pc: Int) {
  @tally.canceled_stores += @flights[at..].count(flight => flight.is_store())
  @flights.truncate(at)
  @pc = pc
  @fetch_resumes = @cycle + @design.penalty
}

fn Model.retire(edit self) {
  left = @left(0) else panic("nothing is older")
  flight = @flights.remove(0)
  @retired += 1
  @registers[flight.instruction.destination] = flight.value
  if flight.is_store() {
    for i, address in flight.addresses else [] {
      @written[address] = (left.le_bytes()[i], flight.number)
    }
  }

  if flight.instruction.opcode.form == :branch {
    @counters[flight.pc] = (@counter(flight.pc) + if flight.is_taken { 1 } else { -1 }).clamp(0, 3)
  }

  if flight.needed_cycles > 0 {
    pair = Pair { load: flight.pc, store: flight.last_supplier }
    count(edit @tally.pairs.get_or_insert(pair, PairCosts {}).needed_waits, flight.needed_cycles)
    if @learned.has(pair) { @learned[pair] = @design.patience }
  }

  needless_cycles = flight.held_cycles - flight.needed_cycles
  if needless_cycles > 0 {
    pair = Pair { load: flight.pc, store: flight.last_blocker }
    count(edit @tally.pairs.get_or_insert(pair, PairCosts {}).needless_waits, needless_cycles)
    if @learned.get(pair) is some(patience) { @learned[pair] = patience - 1 }
    @learned.retain((_, patience) => patience > 0)
  }
}

fn count(edit cost: Cost, amount: Int) {
  cost = Cost { times: cost.times + 1, total: cost.total + amount }
}
