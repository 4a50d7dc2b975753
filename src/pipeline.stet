// The out-of-order processor, a cycle at a time.
//
// Instructions are fetched in order along the predicted path, execute as soon as they have their
// operands, and retire in order. Only retiring changes the registers or memory, so canceling an
// instruction is just forgetting it. Values really flow between instructions, even on a wrong path.
import ./branch_predictor { BranchPredictor }
import ./events { Cause, Effect, Event, Fate, Number, Origin }
import ./isa { Instruction, Pc, Program, Register, State, register_count }
import ./learned_pairs { LearnedPairs, Patience }
import ./load_store { LoadStoreUnit }
import ./policy { Pair, Policy }
import ./tally { Tally }
import ./window { Slot, Slots, Window, each_slot, has, only, slot_count, slots_where }

// The cycles from a load's read until its value can be used, whether or not it's forwarded.
const read_latency = 3

// This has to be more than the longest latency.
const calendar_size = 32

pub type Capacity = Int where 1 <= it <= slot_count
pub type Penalty = Int where 0 <= it <= 1000

pub data Design {
  window: Capacity = 64,    // instructions in flight
  width: Capacity = 4,      // instructions that are fetched, that start and that retire in a cycle
  penalty: Penalty = 8,     // cycles in which nothing is fetched after a cancellation
  patience: Patience = 16,  // needless waits in a row after which a learned pair is forgotten
}

type Entry {
  pc: Pc = 0,
  fetched: Size = 0,
  instruction: Instruction = Instruction { opcode: :halt },
  value: u64 = 0,
  is_taken: Bool = false,  // for a branch, the guess until it has executed
}

// One of the two register operands, for every slot.
type Operands {
  values: [u64; slot_count] = [u64(0); slot_count],
  missing: Slots = 0,
  readers: [Slots; slot_count] = [u64(0); slot_count],  // who is waiting for each slot's result
}

pub type Pipeline {
  code: [Instruction],
  design: Design,
  limit: Size?,
  pub readonly state: State,
  pub readonly cycle: Size = 0,
  pub readonly retired: Size = 0,
  pub readonly tally: Tally = Tally {},

  branches: BranchPredictor,
  fetch_pc: Pc = 0,
  fetch_resumes: Size = 0,

  window: Window = Window {},
  entries: [Entry; slot_count] = [Entry {}; slot_count],
  writers: [Slots; register_count] = [u64(0); register_count],
  left: Operands = Operands {},
  right: Operands = Operands {},
  unstarted: Slots = 0,
  calendar: [Slots; calendar_size] = [u64(0); calendar_size],  // what finishes in each coming cycle
  finished: Slots = 0,
  unit: LoadStoreUnit,

  // These are only kept up during a trace.
  is_tracing: Bool = false,
  origins: Map<Slot, List<Origin>> = Map(),
  events: List<Event> = [],
}

// With a limit, it stops when that many instructions have retired.
pub fn Pipeline.new(
  program: Program,
  policy: Policy,
  design: Design,
  limit: Size? = none,
) -> Pipeline {
  Pipeline {
    code: program.code,
    design,
    limit,
    state: program.initial_state(),
    branches: BranchPredictor.new(program.code),
    unit: LoadStoreUnit.new(policy, LearnedPairs.new(program.code.size, design.patience)),
  }
}

pub fn Pipeline.has_ended(self) -> Bool { @window.size == 0 and @fetch_pc == @code.size }

pub fn Pipeline.is_done(self) -> Bool { @has_ended() or @retired == @limit }

pub fn Pipeline.run(edit self) {
  while not @is_done() { @step() }
}

// Runs it, and passes on each instruction as it retires or is canceled.
pub fn Pipeline.run_with_trace<E>(edit self, observe: fn(Event) fails E) {
  @is_tracing = true
  while not @is_done() {
    @step()
    for event in @events { observe(event) }
    @events.clear()
  }
}

fn Pipeline.step(edit self) {
  @retire()
  @speculate()
  @cycle += 1
}

// Does all of a cycle's work on instructions that may yet be canceled.
fn Pipeline.speculate(edit self) {
  // None of it reaches the registers or memory.
  claim identical(@state, old @state)

  @finish_due()
  @read_ready_loads()
  @start_ready()
  if @cycle >= @fetch_resumes { @fetch() }
}

fn Pipeline.fetch(edit self) {
  for _ in 0..min(@design.width, @design.window - @window.size) {
    if @fetch_pc >= @code.size { return }
    @fetch_one()
  }
}

inline fn Pipeline.fetch_one(edit self) {
  pc = @fetch_pc
  instruction = @code[pc]
  slot = @window.push()
  form = instruction.opcode.form
  is_taken = form == :branch and @branches.expects_taken(pc)
  @entries[slot] = Entry { pc, fetched: @cycle, instruction, is_taken }
  @fetch_pc = if form == :halt {
    @code.size
  } else if is_taken or form == :jump {
    instruction.constant
  } else {
    pc + 1
  }

  @left.connect(slot, @source_of(instruction.left))
  @right.connect(slot, @source_of(instruction.right))
  if instruction.destination != 0 { @writers[instruction.destination] |= only(slot) }
  @unstarted |= only(slot)
  if form == :load { @unit.add_load(slot, pc) }
  if form == :store {
    @unit.add_store(slot, pc)
    if not has(@left.missing, slot) { @unit.set_store_value(slot, @left.values[slot]) }
  }
}

type Source = known(u64) | result_of(Slot)

inline fn Pipeline.source_of(self, register: Register) -> Source {
  if @writers[register] == 0 { return :known(@state.registers[register]) }
  writer = @window.newest(@writers[register])
  if has(@finished, writer) { :known(@entries[writer].value) } else { :result_of(writer) }
}

inline fn Operands.connect(edit self, slot: Slot, source: Source) {
  match source {
    :known(value) => @values[slot] = value
    :result_of(writer) => {
      @missing |= only(slot)
      @readers[writer] |= only(slot)
    }
  }
}

// Passes a result to the instructions that are waiting for it, and returns them.
inline fn Operands.deliver(edit self, writer: Slot, value: u64) -> Slots {
  readers = replace(edit @readers[writer], 0)
  for reader in each_slot(readers) { @values[reader] = value }
  @missing &= ~readers
  readers
}

fn Operands.cancel(edit self, slots: Slots) {
  @missing &= ~slots
  for edit readers in @readers { readers &= ~slots }
}

// Starts the oldest instructions that have their operands. A store works out its address without
// waiting for its value.
fn Pipeline.start_ready(edit self) {
  var ready = @unstarted & ~@right.missing & (~@left.missing | @unit.stores())
  for _ in 0..@design.width {
    if ready == 0 { return }
    slot = @window.oldest(ready)
    ready &= ~only(slot)
    @start(slot)
  }
}

inline fn Pipeline.start(edit self, slot: Slot) {
  @unstarted &= ~only(slot)
  @calendar[(@cycle + @entries[slot].instruction.opcode.latency) % calendar_size] |= only(slot)
}

fn Pipeline.read_ready_loads(edit self) {
  loads = @unit.read_ready_loads(@window, @state.memory)
  @calendar[(@cycle + read_latency) % calendar_size] |= loads
  if @is_tracing {
    for load in each_slot(loads) { @record_origins(load) }
  }
}

fn Pipeline.today(self) -> Int { @cycle % calendar_size }

// Returns what's still to finish in this cycle.
fn Pipeline.due(self) -> Slots { @calendar[@today()] }

// The oldest goes first, since it may cancel the others. A collision takes its store's turn, so the
// loads after that store already heed what was learned from it.
inline fn Pipeline.finish_due(edit self) {
  collision = @judge(@address_stores())
  while @due() != 0 {
    slot = @window.oldest(@due())
    @finish(slot)
    if collision is some((load, store)) and store == slot { @redo(load, store) }
  }
}

// Makes known the addresses of all the stores that are due, and returns the loads that have read
// too early. They're only judged afterward, since one store may cover another.
inline fn Pipeline.address_stores(edit self) -> Slots {
  var left = @due() & @unit.stores(), too_early = u64(0)
  while left != 0 {
    store = @window.oldest(left)
    left &= ~only(store)
    span = @entries[store].instruction.span(@right.values[store])
    too_early |= @unit.set_store_address(@window, store, span, @cycle)
  }

  too_early
}

// Returns the load and the store of the cycle's collision, if it has one.
inline fn Pipeline.judge(self, too_early: Slots) -> (Slot, Slot)? {
  if too_early == 0 { return none }
  load = @window.oldest(too_early)

  // An older branch is about to cancel the load anyway.
  if slots_where(@due() & @window.older_than(load), slot => @is_mispredicted(slot)) != 0 {
    return none
  }

  (load, @window.newest(@due() & @unit.suppliers_of(@window, load)))
}

fn Pipeline.finish(edit self, slot: Slot) {
  @calendar[@today()] &= ~only(slot)
  instruction = @entries[slot].instruction
  (left, right) = (@left.values[slot], @right.values[slot])
  match instruction.opcode.form {
    :move | :arithmetic => @publish(slot, instruction.compute(left, right))

    // A load comes due twice: with its address, and then with its value.
    :load if not @unit.has_read(slot) =>
      @unit.set_load_address(@window, slot, instruction.span(right), @cycle)
    :load => @publish(slot, @unit.accesses.values[slot])
    :branch if @is_mispredicted(slot) => @correct_branch(slot)
    :branch | :store | :jump | :halt => @finished |= only(slot)
  }
}

inline fn Pipeline.publish(edit self, slot: Slot, value: u64) {
  @entries[slot].value = value
  @finished |= only(slot)
  _ = @right.deliver(slot, value)
  stores = @left.deliver(slot, value) & @unit.stores()
  for store in each_slot(stores) { @unit.set_store_value(store, value) }
}

// Whether an instruction that's due is a branch that was guessed wrong.
inline fn Pipeline.is_mispredicted(self, slot: Slot) -> Bool {
  Entry { instruction, is_taken, .. } = @entries[slot]
  instruction.opcode.form == :branch
    and instruction.is_taken(@left.values[slot], @right.values[slot]) != is_taken
}

fn Pipeline.correct_branch(edit self, slot: Slot) {
  @entries[slot].is_taken = not @entries[slot].is_taken
  @finished |= only(slot)
  Entry { pc, instruction, is_taken, .. } = @entries[slot]
  kept = @window.age_rank(slot) + 1
  @tally.mispredictions.add(@window.size - kept)
  @restart(
    kept,
    if is_taken { instruction.constant } else { pc + 1 },
    :misprediction(@number_of(slot)),
  )
}

// Cancels a load that collided with a store, and everything after it.
fn Pipeline.redo(edit self, load: Slot, store: Slot) {
  pair = Pair { load: @entries[load].pc, store: @entries[store].pc }
  kept = @window.age_rank(load)
  @tally.add_collision(pair, @window.size - kept)
  @unit.note_collision(pair)
  @restart(kept, pair.load, :collision(@number_of(load), @number_of(store)))
}

// Cancels all but the oldest `kept` instructions, and goes on fetching from pc.
fn Pipeline.restart(edit self, kept: Size, pc: Pc, cause: Cause) {
  if @is_tracing {
    for rank in kept..@window.size { @record(@window.slot_at(rank), :canceled(cause)) }
  }

  canceled = @window.truncate(kept)
  for edit writers in @writers { writers &= ~canceled }
  for edit due in @calendar { due &= ~canceled }
  @left.cancel(canceled)
  @right.cancel(canceled)
  @tally.canceled_stores += (@unit.stores() & canceled).count_ones()
  @unit.cancel(canceled)
  @unstarted &= ~canceled
  @finished &= ~canceled
  @fetch_pc = pc
  @fetch_resumes = @cycle + @design.penalty
}

fn Pipeline.retire(edit self) {
  for _ in 0..@design.width {
    if not has(@finished, @window.head) or @retired == @limit { return }
    @retire_oldest()
  }
}

inline fn Pipeline.retire_oldest(edit self) {
  slot = @window.head
  Entry { pc, instruction, value, is_taken, .. } = @entries[slot]
  if @is_tracing { @record(slot, :retired(@effect_of(slot))) }
  match instruction.opcode.form {
    :load => @unit.retire_load(slot, wait => @tally.add_wait(wait))
    :store => @unit.commit_store(slot, edit @state.memory)
    :branch => @branches.train(pc, is_taken)
    :move | :arithmetic | :jump | :halt => {}
  }

  if instruction.destination != 0 { @state.registers[instruction.destination] = value }
  @writers[instruction.destination] &= ~only(slot)
  @finished &= ~only(slot)
  @window.pop_oldest()
  @retired += 1
}

fn Pipeline.number_of(self, slot: Slot) -> Number { @retired + @window.age_rank(slot) }

fn Pipeline.record(edit self, slot: Slot, take fate: Fate) {
  Entry { pc, fetched, .. } = @entries[slot]
  @events.push(Event { number: @number_of(slot), pc, fetched, cycle: @cycle, fate })
}

fn Pipeline.record_origins(edit self, load: Slot) {
  @origins[load] = @unit.supplier_of_each_byte(@window, load).map(supplier => {
    if supplier is some(store) { Origin.store(@number_of(store)) } else { Origin.memory }
  })
}

fn Pipeline.effect_of(self, slot: Slot) -> Effect {
  (span, value) = (@unit.accesses.spans[slot], @unit.accesses.values[slot])
  match @entries[slot].instruction.opcode.form {
    :load => {
      origins = @origins.get(slot) else panic("a load reads before it retires")
      :loaded(span, value, origins, @unit.waits_of(slot))
    }
    :store => :stored(span, value)
    :move | :arithmetic | :branch | :jump | :halt => :other
  }
}
