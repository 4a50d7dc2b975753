// The loads and stores that are in flight. It decides when a load may read, and what it gets.
import ./forwarding { Accesses, Forwarded, overlap }
import ./isa { Pc }
import ./learned_pairs { LearnedPairs }
import ./memory { Memory, Span }
import ./policy { Pair, Policy, Wait }
import ./window { Slot, Slots, Window, each_slot, has, only, slot_count, slots_where }

// How long a load was held for unknown addresses. It needed the wait until the last store that
// gives it bytes was known, and not after that.
type Hold {
  since: Size = 0,
  needed_until: Size = 0,
  until: Size = 0,
  last_supplier: Pc = 0,
  last_blocker: Pc = 0,
}

// A load has two waits if it was still held after its last supplier was known.
inline fn Hold.each_wait(self, load: Pc, visit: fn(Wait)) {
  if @needed_until > @since {
    pair = Pair { load, store: @last_supplier }
    visit(Wait { pair, cycles: @needed_until - @since, is_needed: true })
  }

  if @until > @needed_until {
    pair = Pair { load, store: @last_blocker }
    visit(Wait { pair, cycles: @until - @needed_until, is_needed: false })
  }
}

pub type LoadStoreUnit {
  policy: Policy,
  learned: LearnedPairs,
  pub readonly accesses: Accesses = Accesses.new(),
  pcs: [Pc; slot_count] = [0; slot_count],

  // The stores, by whether their address is known yet. Either kind may still lack its value.
  unknown_stores: Slots = 0,
  known_stores: Slots = 0,
  stores_with_value: Slots = 0,

  // A load whose address is known is in exactly one of these, except that one whose wait is ending
  // is both held and ready until the loads read. So every store of that cycle counts for its wait.
  held_loads: Slots = 0,     // waiting for the addresses of its `blockers`
  starved_loads: Slots = 0,  // waiting for the value of a store that gives it bytes
  ready_loads: Slots = 0,
  read_loads: Slots = 0,

  blockers: [Slots; slot_count] = [u64(0); slot_count],
  holds: [Hold; slot_count] = [Hold {}; slot_count],
}

pub fn LoadStoreUnit.new(policy: Policy, take learned: LearnedPairs) -> LoadStoreUnit {
  LoadStoreUnit { policy, learned }
}

pub fn LoadStoreUnit.stores(self) -> Slots { @unknown_stores | @known_stores }

pub fn LoadStoreUnit.has_read(self, load: Slot) -> Bool { has(@read_loads, load) }

pub fn LoadStoreUnit.add_load(edit self, load: Slot, pc: Pc) { @pcs[load] = pc }

pub fn LoadStoreUnit.add_store(edit self, store: Slot, pc: Pc) {
  @pcs[store] = pc
  @unknown_stores |= only(store)
}

pub fn LoadStoreUnit.set_store_value(edit self, store: Slot, value: u64) {
  @accesses.values[store] = value
  @stores_with_value |= only(store)
  @retry(@starved_loads)
}

// Returns the loads that have read too early for this store. A cycle's stores go oldest first, so
// that a wait is blamed on the newest.
pub fn LoadStoreUnit.set_store_address(
  edit self,
  window: Window,
  store: Slot,
  span: Span,
  cycle: Size,
) -> Slots {
  @accesses.place(store, span)
  @unknown_stores &= ~only(store)
  @known_stores |= only(store)

  newer = window.newer_than(store)
  supplied = @supplied_by(window, store, (@held_loads | @starved_loads | @read_loads) & newer)

  // This store may cover the one whose value they were waiting for.
  @retry(supplied)

  for load in each_slot(@held_loads & newer) {
    edit hold = @holds[load]
    if has(supplied, load) {
      (hold.needed_until, hold.last_supplier) = (cycle, @pcs[store])
    }

    if @blockers[load] == only(store) {
      (hold.until, hold.last_blocker) = (cycle, @pcs[store])
      @ready_loads |= only(load)
    }

    @blockers[load] &= ~only(store)
  }

  supplied & @read_loads
}

// Returns the stores that give the load at least one byte, of those that are known by now.
pub fn LoadStoreUnit.suppliers_of(self, window: Window, load: Slot) -> Slots {
  @forward_to(window, load, @accesses.spans[load]).suppliers
}

pub fn LoadStoreUnit.note_collision(edit self, pair: Pair) {
  if @policy == :learn { @learned.note_collision(pair) }
}

// Returns the loads that the store gives a byte to. Overlapping isn't enough, since the stores
// between the two may cover all of the bytes that they share.
fn LoadStoreUnit.supplied_by(self, window: Window, store: Slot, loads: Slots) -> Slots {
  slots_where(loads & @accesses.near(@accesses.spans[store]), load => {
    span = @accesses.spans[load]
    shared_lanes = overlap(@accesses.spans[store], span)
    if shared_lanes == 0 { return false }
    between = @known_stores & window.newer_than(store) & window.older_than(load)
    shared_lanes & ~@accesses.forward(window, between, span).lanes != 0
  })
}

pub fn LoadStoreUnit.set_load_address(
  edit self,
  window: Window,
  load: Slot,
  span: Span,
  cycle: Size,
) {
  @accesses.place(load, span)
  @holds[load] = Hold { since: cycle, needed_until: cycle, until: cycle }
  @blockers[load] = @stores_to_wait_for(@pcs[load], @unknown_stores & window.older_than(load))
  if @blockers[load] == 0 { @ready_loads |= only(load) } else { @held_loads |= only(load) }
}

// This is all that the policies disagree about.
fn LoadStoreUnit.stores_to_wait_for(self, load: Pc, unknown: Slots) -> Slots {
  match @policy {
    :wait => unknown
    :never_wait => 0
    :learn if not @learned.has_any(load) => 0
    :learn => slots_where(unknown, store => @learned.has(Pair { load, store: @pcs[store] }))
  }
}

fn LoadStoreUnit.retry(edit self, loads: Slots) {
  @ready_loads |= @starved_loads & loads
  @starved_loads &= ~loads
}

// Lets every load that can read do so, and returns those that did.
pub fn LoadStoreUnit.read_ready_loads(edit self, window: Window, memory: Memory) -> Slots {
  loads = replace(edit @ready_loads, 0)
  @held_loads &= ~loads
  for load in each_slot(loads) {
    span = @accesses.spans[load]
    found = @forward_to(window, load, span)
    if found.suppliers & ~@stores_with_value != 0 {
      @starved_loads |= only(load)
    } else {
      @accesses.values[load] = found.over(memory.read(span))
      @read_loads |= only(load)
    }
  }

  loads & @read_loads
}

inline fn LoadStoreUnit.forward_to(self, window: Window, load: Slot, span: Span) -> Forwarded {
  @accesses.forward(window, @known_stores & window.older_than(load), span)
}

// Returns the store that each byte of the load would come from now, or none for memory.
pub fn LoadStoreUnit.supplier_of_each_byte(self, window: Window, load: Slot) -> List<Slot?> {
  span = @accesses.spans[load]
  List.filled_by(span.size, i => {
    found = @forward_to(window, load, Span { address: span.address_of(i), size: 1 })
    if found.suppliers == 0 { none } else { window.newest(found.suppliers) }
  })
}

pub fn LoadStoreUnit.waits_of(self, load: Slot) -> List<Wait> {
  var waits = List<Wait>()
  @holds[load].each_wait(@pcs[load], wait => waits.push(wait))
  waits
}

// Learns from the load's waits, and passes them on.
pub inline fn LoadStoreUnit.retire_load(edit self, load: Slot, on_wait: fn(Wait)) {
  @read_loads &= ~only(load)
  hold = @holds[load]
  hold.each_wait(@pcs[load], wait => {
    @learned.note_wait(wait)
    on_wait(wait)
  })
}

pub fn LoadStoreUnit.commit_store(edit self, store: Slot, edit memory: Memory) {
  require has(@known_stores & @stores_with_value, store)

  memory.write(@accesses.spans[store], @accesses.values[store])
  @known_stores &= ~only(store)
  @stores_with_value &= ~only(store)
}

pub fn LoadStoreUnit.cancel(edit self, slots: Slots) {
  // A canceled store can't be committed or forwarded, and no other store is lost.
  claim @stores() == (old self).stores() & ~slots

  @unknown_stores &= ~slots
  @known_stores &= ~slots
  @stores_with_value &= ~slots
  @held_loads &= ~slots
  @starved_loads &= ~slots
  @ready_loads &= ~slots
  @read_loads &= ~slots
}
