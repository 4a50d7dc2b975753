// The out-of-order processor, a cycle at a time.
//
// Instructions are fetched in order along the predicted path, execute as soon as they have their
// operands, and retire in order. Only retiring changes the registers or memory, so canceling an
// instruction is just forgetting it. Values really flow between instructions, even on a wrong path.
//
// This file has the stages of a cycle. Its parts have the work that only ideal loads or a trace
// need, the rules that the stages keep, and the lemmas that say why they do.
part pipeline_foresight, pipeline_trace, pipeline_rules, pipeline_lemmas

import ./branch_predictor { BranchPredictor }
import ./count
import ./events { Cause, Effect, Event, Fate, Number, Origin }
import ./foresight { Foresight }
import ./isa { Form, Instruction, Pc, Program, Register, State, register_count }
import ./learned_pairs { LearnedPairs, Patience }
import ./load_store { LoadStoreUnit, oldest_load_reads_memory, retiring_keeps_the_value }
import ./meaning {
  Machine, after, can_reach, has_newest_bytes, is_result, loads_have_the_newest_bytes, next,
  stops_after,
}
import ./operands { Operands, Source }
import ./policy { MaxWait, Pair, Policy }
import ./tally { Tally }
import ./window {
  Slot, Slots, Window, each_slot, has, is_older, newest_before, only, remove_from_each, slot_count,
  slots_where, newer_slots_are_ignored, the_oldest_slot_leaves,
}

// The cycles from a load's read until its value can be used, whether or not it's forwarded.
const read_latency = 3

// This has to be more than the longest latency.
const calendar_size = 32

pub type Capacity = Int where 1 <= it <= slot_count
pub type Penalty = Int where 0 <= it <= 1000

pub data Design {
  window: Capacity = 64,  // instructions in flight
  width: Capacity = 4,  // instructions that are fetched, that start and that retire in a cycle
  penalty: Penalty = 8,  // cycles in which nothing is fetched after a cancellation
  patience: Patience = 16,  // needless waits in a row after which a learned pair is forgotten
  max_wait: MaxWait? = none,  // cycles after which a load that the policy holds gives up
  ideal: Set<Pc> = Set(),  // loads that ignore the policy, and wait for just the stores they need
}

type Entry {
  pc: Pc = 0,
  fetched: Size = 0,
  instruction: Instruction = Instruction { opcode: :halt },
  value: u64 = 0,
  is_taken: Bool = false,  // for a branch, the guess until it has executed
}

pub type Pipeline {
  pub readonly program: ProofOnly<Program>,
  code: [Instruction],
  design: Design,
  pub readonly limit: Size?,
  pub readonly state: State,
  pub readonly cycle: Size = 0,
  pub readonly retired: Size = 0,
  pub readonly tally: Tally = Tally {},

  branches: BranchPredictor,
  fetch_pc: Pc = 0,
  fetch_resumes: Size = 0,

  window: Window = Window {},
  entries: [Entry; slot_count] = [Entry {}; slot_count],
  writers: [Slots; register_count] = [u64(0); register_count],
  left: Operands = Operands.new(),
  right: Operands = Operands.new(),
  unstarted: Slots = 0,
  calendar: [Slots; calendar_size] = [u64(0); calendar_size],  // what is due in each coming cycle
  finished: Slots = 0,
  unit: LoadStoreUnit,
  foresight: Foresight = Foresight.new(),  // only kept up if some load is ideal

  // These are only kept up during a trace.
  is_tracing: Bool = false,
  origins: Map<Slot, List<Origin>> = Map(),
  events: List<Event> = [],
}
  // The registers and memory are always those of running the retired instructions in order. So
  // nothing that's canceled ever reaches them.
  claim @state == after(@program, @retired).state
  claim can_reach(@program, @limit, @retired)
  claim @code == @program.code and @state.registers[0] == 0
  claim @branches.code_size() == @code.size and @unit.code_size() == @code.size
  claim @tally.is_about(@code.size) and every event in @events { event.pc < @code.size }

// With a limit, it stops when that many instructions have retired.
pub fn Pipeline.new(
  program: Program,
  policy: Policy,
  design: Design,
  limit: Size? = none,
) -> Pipeline {
  claim result.is_sound()
    and result.program == program
    and result.limit == limit
    and result.is_empty()
  claim never panics

  Pipeline {
    program: proof_only(program),
    code: program.code,
    design,
    limit,
    state: program.initial_state(),
    branches: BranchPredictor.new(program.code),
    unit: LoadStoreUnit.new(policy, LearnedPairs.new(program.code.size, design.patience)),
  }
}

pub fn Pipeline.has_ended(self) -> Bool { @window.size == 0 and @fetch_pc == @code.size }

pub fn Pipeline.is_done(self) -> Bool { @has_ended() or @retired == @limit }

pub fn Pipeline.run(edit self) {
  proved require @is_sound()
  claim is_result(@program, @limit, @state)
  claim never panics except [count.overflowed]

  while not @is_done() { @step() }
}

fn Pipeline.step(edit self) {
  proved require @is_sound()
  claim @is_sound()
  claim never panics except [count.overflowed]

  // No policy holds a load for more than `max_wait` cycles.
  claim @heeds_the_timer(old @cycle)

  @retire()
  @speculate()
  @cycle = count.plus(@cycle, 1)
}

// Does all of a cycle's work on instructions that may yet be canceled.
fn Pipeline.speculate(edit self) {
  proved require @is_sound()
  claim @is_sound() and @heeds_the_timer(@cycle)
  claim never panics except [count.overflowed]

  // None of it reaches the registers or memory.
  claim identical(@state, old @state)

  @resolve_due()
  if @design.max_wait is some(max_wait) { @unit.give_up_long_waits(@window, @cycle, max_wait) }
  @read_ready_loads()
  @start_ready()
  if @cycle >= @fetch_resumes { @fetch() }
}

fn Pipeline.fetch(edit self) {
  proved require @is_sound()
  claim @is_sound() and @unit.holds_no_more_than(old @unit)

  for fetched in 0..min(@design.width, @design.window - @window.size) {
    invariant @is_sound() and @window.size == old @window.size + fetched

    if @fetch_pc >= @code.size { return }
    @fetch_one()
    if not @design.ideal.is_empty() { @foresee(@window.slot_at(@window.size - 1)) }
  }
}

inline fn Pipeline.fetch_one(edit self) {
  proved require @is_sound() and @fetch_pc < @code.size and @window.size < slot_count
  claim @is_sound() and @window.size == old @window.size + 1
  claim @unit.holds_no_more_than(old @unit)

  pc = @fetch_pc
  instruction = @code[pc]
  slot = @window.push()
  form = instruction.opcode.form
  is_taken = form == :branch and @branches.expects_taken(pc)
  @entries[slot] = Entry { pc, fetched: @cycle, instruction, is_taken }
  @fetch_pc = if form == :halt {
    @code.size
  } else if is_taken or form == :jump {
    instruction.constant
  } else {
    pc + 1
  }

  prove every register in 0..register_count {
    every other in 0..slot_count {
      if has(@writers[register], other) { is_older(@window.head, other, slot) }
    }
  }

  @left.connect(slot, @source_of(instruction.left))
  @right.connect(slot, @source_of(instruction.right))
  if instruction.destination != 0 { @writers[instruction.destination] |= only(slot) }
  @unstarted |= only(slot)
  if form == :load { @unit.add_load(slot, pc) }
  if form == :store {
    @unit.add_store(slot, pc)
    if not has(@left.missing, slot) { @unit.set_store_value(slot, @left.values[slot]) }
  }

  prove every register in 0..register_count {
    newest_before(@window.head, @writers[register], slot)
      == newest_before(@window.head, (old @writers)[register], slot)
  }

  prove @tracks_writers()
  prove @has_operands(:left) by { fetching_keeps_operands(old self, self, :left, slot) }
  prove @has_operands(:right) by { fetching_keeps_operands(old self, self, :right, slot) }
  prove @follows_path(@window.size, @fetch_pc) by {
    fetching_follows_the_path(old self, self, slot)
  }

  prove @has_valid_stages()
  prove @has_results()
}

inline fn Pipeline.source_of(self, register: Register) -> Source {
  claim every slot in 0..slot_count {
    if (every other in 0..slot_count {
      if has(@writers[register], other) { is_older(@window.head, other, slot) }
    }) {
      match newest_before(@window.head, @writers[register], slot) {
        none => result == :known(@state.registers[register])
        some(writer) => result
          == if has(@finished, writer) {
            Source.known(@entries[writer].value)
          } else {
            :result_of(writer)
          }
      }
    }
  }

  if @writers[register] == 0 { return :known(@state.registers[register]) }
  writer = @window.newest(@writers[register])
  if has(@finished, writer) { :known(@entries[writer].value) } else { :result_of(writer) }
}

// Starts the oldest instructions that have their operands. A store works out its address without
// waiting for its value.
fn Pipeline.start_ready(edit self) {
  proved require @is_sound()
  claim @is_sound()

  var ready = @unstarted & ~@right.missing & (~@left.missing | @unit.stores())
  for _ in 0..@design.width {
    invariant @is_sound()
    invariant every slot in 0..slot_count {
      if has(ready, slot) { @can_start(slot) }
    }

    if ready == 0 { return }
    slot = @window.oldest(ready)
    ready &= ~only(slot)
    @start(slot)
  }
}

inline fn Pipeline.start(edit self, slot: Slot) {
  proved require @is_sound() and @can_start(slot)
  claim @is_sound()

  @unstarted &= ~only(slot)
  @calendar[(@cycle + @entries[slot].instruction.opcode.latency) % calendar_size] |= only(slot)
}

fn Pipeline.read_ready_loads(edit self) {
  proved require @is_sound()
  claim @is_sound() and @unit.holds_no_more_than(old @unit)

  loads = @unit.read_ready_loads(@window, @state.memory)
  @calendar[(@cycle + read_latency) % calendar_size] |= loads
  prove every day in 0..calendar_size {
    every slot in 0..slot_count {
      has(@calendar[day], slot)
        == (has((old @calendar)[day], slot)
          or (has(loads, slot) and day == (@cycle + read_latency) % calendar_size))
    }
  }

  prove @has_valid_stages()
  if @is_tracing {
    for load in each_slot(loads) {
      invariant every slot in 0..slot_count {
        if @unit.has_read(slot) { @origins.has(slot) or has(_rest.left, slot) }
      }

      @record_origins(load)
    }
  }
}

fn Pipeline.today(self) -> Int { @cycle % calendar_size }

// Returns what's still to be resolved in this cycle.
fn Pipeline.due(self) -> Slots { @calendar[@today()] }

// The oldest goes first, since it may cancel the others. A collision takes its store's turn, so the
// loads after that store already heed what was learned from it.
inline fn Pipeline.resolve_due(edit self) {
  proved require @is_sound()
  claim @is_sound()
  claim never panics except [count.overflowed]

  collision = @judge(@address_stores())
  while @due() != 0 {
    invariant @is_consistent(@due()) and @will_cancel_wrong_loads(collision)

    @resolve_oldest(collision)
  }
}

inline fn Pipeline.resolve_oldest(edit self, collision: (Slot, Slot)?) {
  proved require @is_consistent(@due()) and @will_cancel_wrong_loads(collision) and @due() != 0
  claim @is_consistent(@due())
  claim @will_cancel_wrong_loads(collision)
  claim before Pipeline.redo(_, redone, blamed) { collision == (redone, blamed) }
  claim never panics except [count.overflowed]

  slot = @window.oldest(@due())
  @resolve(slot)
  prove every load in 0..slot_count {
    if @unit.has_read(load) and (old self).is_on_wrong_path(load) { @is_on_wrong_path(load) }
  } by {
    it_stays_on_the_wrong_path(old self, self, slot, load)
  }

  if collision is some((load, store)) {
    proof if has((old self).due(), store) {
      it_stays_a_collision(old self, self, slot, load, store)
    }

    prove every other in 0..slot_count {
      if @unit.has_read(other)
          and (is_older(@window.head, other, load) or not has((old self).due(), store)) {
        @is_right(other)
      }
    }

    if store == slot { @redo(load, store) }
  }
}

// Makes known the addresses of all the stores that are due, and returns the loads that have read
// too early. They're only judged afterward, since one store may cover another.
inline fn Pipeline.address_stores(edit self) -> Slots {
  proved require @is_sound()
  claim @is_consistent(@due())
  claim every load in 0..slot_count {
    if @unit.has_read(load) and not has(result, load) { @is_right(load) }
  }

  claim every load in 0..slot_count { has(result, load) == @is_too_early(load, @due()) }

  var left = @due() & @unit.stores(), too_early = u64(0)
  while left != 0 {
    invariant @is_consistent(@due() & ~left)
    invariant every load in 0..slot_count {
      if @unit.has_read(load) and not has(too_early, load) { @is_right(load) }
    }

    invariant every slot in 0..slot_count {
      if has(left, slot) { has(@due(), slot) and @unit.is_store(slot) }
    }

    invariant every load in 0..slot_count {
      has(too_early, load) == @is_too_early(load, @due() & ~left)
    }

    store = @window.oldest(left)
    left &= ~only(store)
    span = @entries[store].instruction.span(@right.values[store])
    too_early |= @unit.set_store_address(@window, store, span, @cycle)
  }

  too_early
}

// Returns the load and the store of the cycle's collision, if it has one.
inline fn Pipeline.judge(self, too_early: Slots) -> (Slot, Slot)? {
  proved require @is_consistent(@due())
  proved require every load in 0..slot_count { has(too_early, load) == @is_too_early(load, @due()) }
  proved require every load in 0..slot_count {
    if @unit.has_read(load) and not has(too_early, load) { @is_right(load) }
  }

  claim @will_cancel_wrong_loads(result)
  claim if result is some((load, store)) { has(@due(), store) and @is_collision(load, store) }

  // It's the oldest load that's too early, and the newest of the cycle's stores that give it a
  // byte.
  claim if result is some((load, store)) {
    has(too_early, load) and every other in 0..slot_count {
      (if has(too_early, other) { not is_older(@window.head, other, load) })
        and if has(@due(), other) and @unit.supplies(@window.head, other, load) {
          not is_older(@window.head, store, other)
        }
    }
  }

  // There's always a store to blame.
  claim never panics

  if too_early == 0 { return none }
  load = @window.oldest(too_early)

  // An older branch is about to cancel the load anyway.
  older = @due() & @window.older_than(load)
  prove every slot in 0..slot_count {
    has(older, slot) == (has(@due(), slot) and is_older(@window.head, slot, load))
  }

  if slots_where(older, slot => @is_mispredicted(slot)) != 0 {
    prove @is_on_wrong_path(load)
    prove every slot in 0..slot_count {
      if has(too_early, slot) { @is_on_wrong_path(slot) }
    }

    return none
  }

  prove every slot in 0..slot_count {
    if has(@due(), slot) and is_older(@window.head, slot, load) { not @is_mispredicted(slot) }
  }

  (load, @window.newest(@due() & @unit.suppliers_of(@window, load)))
}

// Acts on an instruction that's due. That finishes it, unless it's a load that's only getting its
// address.
fn Pipeline.resolve(edit self, slot: Slot) {
  proved require @is_consistent(@due()) and has(@due(), slot)
  claim @is_consistent(@due()) and @keeps_loads(old self)
  claim never panics except [count.overflowed]
  claim (old self).is_mispredicted(slot) or @keeps_suppliers(old self)
  claim differs_by_resolving(old self, self, slot)

  @calendar[@today()] &= ~only(slot)
  prove @is_resolving(slot) and @has_valid_stages()
  prove @follows_path(@window.size, @fetch_pc) by {
    unfold (old self).follows_path(@window.size, @fetch_pc)
  }

  prove @has_operands(:left) by { unfold (old self).has_operands(:left) }
  prove @has_operands(:right) by { unfold (old self).has_operands(:right) }
  instruction = @entries[slot].instruction
  (left, right) = (@left.values[slot], @right.values[slot])
  match instruction.opcode.form {
    :move | :arithmetic => @publish(slot, instruction.compute(left, right))

    // A load comes due twice: with its address, and then with its value.
    :load if not @unit.has_read(slot) => @address_load(slot)
    :load => @publish(slot, @unit.accesses.values[slot])
    :branch if @is_mispredicted(slot) => @correct_branch(slot)
    :branch | :store | :jump | :halt => @finish_without_result(slot)
  }
}

inline fn Pipeline.address_load(edit self, load: Slot) {
  proved require @is_consistent(@due())
    and @is_resolving(load)
    and @form(load) == :load
    and not @unit.has_read(load)
  claim @is_consistent(@due()) and @keeps_loads(old self) and @keeps_suppliers(old self)

  Entry { pc, instruction, .. } = @entries[load]
  foreseen: Slots? = if @design.ideal.has(pc) { @foresight.suppliers[load] } else { none }
  @unit.set_load_address(@window, load, instruction.span(@right.values[load]), @cycle, foreseen)
}

inline fn Pipeline.finish_without_result(edit self, slot: Slot) {
  proved require @is_consistent(@due() | only(slot)) and @is_resolving(slot)
  proved require @form(slot) is :branch | :store | :jump | :halt and not @is_mispredicted(slot)
  claim @is_consistent(@due()) and @finished == old @finished | only(slot)

  @finished |= only(slot)
  prove @has_operands(:left) by { unfold (old self).has_operands(:left) }
  prove @has_operands(:right) by { unfold (old self).has_operands(:right) }
}

// Finishes an instruction, and passes its result to those that are waiting for it.
inline fn Pipeline.publish(edit self, slot: Slot, value: u64) {
  proved require @is_consistent(@due())
    and @is_resolving(slot)
    and @form(slot) is :move | :arithmetic | :load
  proved require @is_value_of(slot, value)
  claim @is_consistent(@due()) and @keeps_loads(old self)
  claim every other in 0..slot_count {
    if has(@due(), other) { @is_mispredicted(other) == (old self).is_mispredicted(other) }
  }

  proof unfold @has_operands(:left)
  proof unfold @has_operands(:right)
  @entries[slot].value = value
  @finished |= only(slot)
  _ = @right.deliver(slot, value)
  stores = @left.deliver(slot, value) & @unit.stores()
  @unit.set_store_values(stores, value)
  prove every other in 0..slot_count {
    if @has_started(other) {
      @right.values[other] == old @right.values[other]
        and (@form(other) == :store or @left.values[other] == old @left.values[other])
    }
  }

  prove @has_valid_stages()
  prove @has_results()
  prove @follows_path(@window.size, @fetch_pc) by {
    unfold (old self).follows_path(@window.size, @fetch_pc)
  }

  prove @has_operands(:left)
  prove @has_operands(:right)
  prove @has_store_values()
}

// Whether an instruction that's due is a branch that was guessed wrong.
inline fn Pipeline.is_mispredicted(self, slot: Slot) -> Bool {
  Entry { instruction, is_taken, .. } = @entries[slot]
  instruction.opcode.form == :branch
    and instruction.is_taken(@left.values[slot], @right.values[slot]) != is_taken
}

fn Pipeline.correct_branch(edit self, slot: Slot) {
  proved require @is_consistent(@due()) and @is_resolving(slot) and @is_mispredicted(slot)
  claim @is_consistent(@due()) and @keeps_loads(old self)
  claim never panics except [count.overflowed]
  claim @window == Window { head: old @window.head, size: @window.age_rank(slot) + 1 }
  claim every other in 0..slot_count {
    has(@due(), other) == (has((old self).due(), other) and @is_in_window(other))
  }

  claim every other in 0..slot_count {
    if other != slot { @is_mispredicted(other) == (old self).is_mispredicted(other) }
  }

  @entries[slot].is_taken = not @entries[slot].is_taken
  @finished |= only(slot)
  Entry { pc, instruction, is_taken, .. } = @entries[slot]
  kept = @window.age_rank(slot) + 1
  @tally.mispredictions.add(@window.size - kept)
  @restart(
    kept,
    if is_taken { instruction.constant } else { pc + 1 },
    :misprediction(@number_of(slot)),
  )
}

// Cancels a load that collided with a store, and everything after it.
fn Pipeline.redo(edit self, load: Slot, store: Slot) {
  proved require @is_consistent(@due()) and @is_in_window(load)

  // A collision is never blamed on a store that gives the load nothing.
  proved require @unit.has_read(load) and @unit.supplies(@window.head, store, load)
  claim @is_consistent(@due()) and @keeps_loads(old self)
  claim never panics except [count.overflowed]
  claim @window == Window { head: old @window.head, size: @window.age_rank(load) }
  claim every other in 0..slot_count {
    has(@due(), other) == (has((old self).due(), other) and @is_in_window(other))
  }

  prove @is_from_code(load) and @is_from_code(store)
  pair = Pair { load: @entries[load].pc, store: @entries[store].pc }
  cause = Cause.collision(@number_of(load), @number_of(store))
  kept = @window.age_rank(load)
  @tally.add_collision(pair, @window.size - kept)
  @unit.note_collision(pair)
  @restart(kept, pair.load, cause)
}

// Cancels all but the oldest `kept` instructions, and goes on fetching from pc.
fn Pipeline.restart(edit self, kept: Size, pc: Pc, cause: Cause) {
  proved require kept <= @window.size and @follows_path(kept, pc) and @has_valid_slots(@due())
  proved require every slot in 0..slot_count {
    if @is_in_window(slot) { @is_from_code(slot) }
  }

  claim @is_consistent(@due()) and @keeps_loads(old self)
  claim never panics except [count.overflowed]
  claim @window == Window { head: old @window.head, size: kept }
  claim every slot in 0..slot_count {
    has(@due(), slot) == (has((old self).due(), slot) and @is_in_window(slot))
  }

  if @is_tracing {
    for rank in kept..@window.size { @record(@window.slot_at(rank), :canceled(cause)) }
  }

  canceled = @window.truncate(kept)
  remove_from_each(edit @writers, canceled)
  remove_from_each(edit @calendar, canceled)
  @left.cancel(canceled)
  @right.cancel(canceled)
  @tally.canceled_stores =
    count.plus(@tally.canceled_stores, (@unit.stores() & canceled).count_ones())
  @unit.cancel(canceled)
  @unstarted &= ~canceled
  @finished &= ~canceled
  @fetch_pc = pc
  @fetch_resumes = count.plus(@cycle, @design.penalty)
  prove @has_operands(:left) by { canceling_keeps_operands(old self, self, :left, canceled) }
  prove @has_operands(:right) by { canceling_keeps_operands(old self, self, :right, canceled) }
  prove every day in 0..calendar_size {
    every slot in 0..slot_count {
      has(@calendar[day], slot) == (has((old @calendar)[day], slot) and @is_in_window(slot))
    }
  }

  prove @tracks_writers()
  prove @has_valid_stages()
  prove @has_addressed(@due())
  prove @has_results()
  prove @has_store_values()
}

fn Pipeline.retire(edit self) {
  proved require @is_sound()
  claim @is_sound()
  claim never panics except [count.overflowed]

  for _ in 0..@design.width {
    if not has(@finished, @window.head) or @retired == @limit { return }
    @retire_oldest()
  }
}

inline fn Pipeline.retire_oldest(edit self) {
  proved require @is_sound() and has(@finished, @window.head) and @retired != @limit
  claim @is_sound()

  // The spec's first rule.
  claim if old @form(@window.head) == :load {
    has_newest_bytes(@program, old @retired, old @entries[@window.head].value)
  }

  slot = @window.head
  Entry { pc, instruction, value, is_taken, .. } = @entries[slot]
  proof the_oldest_runs_in_order(self, slot)
  proof loads_have_the_newest_bytes(@program, @retired)
  if @is_tracing { @record(slot, :retired(@effect_of(slot))) }
  match instruction.opcode.form {
    :load => @unit.retire_load(slot, wait => @tally.add_wait(wait))
    :store => @unit.commit_store(slot, edit @state.memory)
    :branch => @branches.train(pc, is_taken)
    :move | :arithmetic | :jump | :halt => {}
  }

  if instruction.destination != 0 { @state.registers[instruction.destination] = value }
  @writers[instruction.destination] &= ~only(slot)
  @finished &= ~only(slot)
  @window.pop_oldest()
  @retired = count.plus(@retired, 1)
  prove every load in 0..slot_count {
    if @unit.has_read(load) { @is_right(load) }
  } by {
    if instruction.opcode.form != :store {
      retiring_keeps_the_value(old @unit, @unit, slot, @state.memory, load)
    }
  }

  // An operand that came from this instruction is now in its register, on either side.
  prove @has_operands(:left) and @has_operands(:right) by {
    retiring_keeps_operands(old self, self, :left, slot)
    retiring_keeps_operands(old self, self, :right, slot)  // The same reason holds for both.
  }

  prove @follows_path(@window.size, @fetch_pc) by {
    retiring_follows_the_path(old self, self, slot)
  }

  prove @has_valid_stages()
  prove @has_addressed(0)
}

fn Pipeline.number_of(self, slot: Slot) -> Number { count.plus(@retired, @window.age_rank(slot)) }
