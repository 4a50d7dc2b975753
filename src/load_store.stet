// The loads and stores that are in flight. It decides when a load may read, and what it gets.
import ./forwarding { Accesses, overlap }
import ./memory { Memory, Span }
import ./policy { Policy }
import ./window { Slot, Slots, Window, each_slot, has, only, slot_count }

pub type LoadStoreUnit {
  policy: Policy,
  accesses: Accesses = Accesses.new(),

  // The stores, by whether their address is known yet. Either kind may still lack its value.
  unknown_stores: Slots = 0,
  known_stores: Slots = 0,
  stores_with_value: Slots = 0,

  // A load whose address is known is in exactly one of these.
  held_loads: Slots = 0,     // waiting for the addresses of its `blockers`
  starved_loads: Slots = 0,  // waiting for the value of a store that gives it bytes
  ready_loads: Slots = 0,
  read_loads: Slots = 0,

  blockers: [Slots; slot_count] = [u64(0); slot_count],
}

pub fn LoadStoreUnit.new(policy: Policy) -> LoadStoreUnit { LoadStoreUnit { policy } }

pub fn LoadStoreUnit.stores(self) -> Slots { @unknown_stores | @known_stores }

pub fn LoadStoreUnit.has_read(self, load: Slot) -> Bool { has(@read_loads, load) }

pub fn LoadStoreUnit.add_store(edit self, store: Slot) { @unknown_stores |= only(store) }

pub fn LoadStoreUnit.set_store_value(edit self, store: Slot, value: u64) {
  @accesses.values[store] = value
  @stores_with_value |= only(store)
  @retry(@starved_loads)
}

// Returns the oldest load that has read too early for this store, which the caller has to redo.
pub fn LoadStoreUnit.set_store_address(
  edit self,
  window: Window,
  store: Slot,
  span: Span,
) -> Slot? {
  @accesses.spans[store] = span
  @unknown_stores &= ~only(store)
  @known_stores |= only(store)

  newer = window.newer_than(store)
  supplied = @supplied_by(window, store, (@starved_loads | @read_loads) & newer)

  // This store may cover the one whose value they were waiting for.
  @retry(supplied)

  each_slot(@held_loads & newer, load => {
    @blockers[load] &= ~only(store)
    if @blockers[load] == 0 {
      @held_loads &= ~only(load)
      @ready_loads |= only(load)
    }
  })

  too_early = supplied & @read_loads
  if too_early == 0 { none } else { window.oldest(too_early) }
}

// Returns the loads that the store gives a byte to. Overlapping isn't enough, since the stores
// between the two may cover all of the bytes that they share.
fn LoadStoreUnit.supplied_by(self, window: Window, store: Slot, loads: Slots) -> Slots {
  var supplied = u64(0)
  each_slot(loads, load => {
    span = @accesses.spans[load]
    shared_lanes = overlap(@accesses.spans[store], span)
    if shared_lanes != 0 {
      between = @known_stores & window.newer_than(store) & window.older_than(load)
      if shared_lanes & ~@accesses.forward(window, between, span).lanes != 0 {
        supplied |= only(load)
      }
    }
  })

  supplied
}

pub fn LoadStoreUnit.set_load_address(edit self, window: Window, load: Slot, span: Span) {
  @accesses.spans[load] = span
  @blockers[load] = match @policy {
    :wait => @unknown_stores & window.older_than(load)
    :never_wait => 0
  }

  if @blockers[load] == 0 { @ready_loads |= only(load) } else { @held_loads |= only(load) }
}

fn LoadStoreUnit.retry(edit self, loads: Slots) {
  @ready_loads |= @starved_loads & loads
  @starved_loads &= ~loads
}

// Lets every load that can read do so, and passes on the value that each one gets.
pub inline fn LoadStoreUnit.read_ready_loads(
  edit self,
  window: Window,
  memory: Memory,
  deliver: fn(Slot, u64),
) {
  each_slot(replace(edit @ready_loads, 0), load => {
    span = @accesses.spans[load]
    found = @accesses.forward(window, @known_stores & window.older_than(load), span)
    if found.suppliers & ~@stores_with_value != 0 {
      @starved_loads |= only(load)
    } else {
      @read_loads |= only(load)
      deliver(load, found.over(memory.read(span)))
    }
  })
}

pub fn LoadStoreUnit.retire_load(edit self, load: Slot) { @read_loads &= ~only(load) }

pub fn LoadStoreUnit.commit_store(edit self, store: Slot, edit memory: Memory) {
  require has(@known_stores & @stores_with_value, store)

  memory.write(@accesses.spans[store], @accesses.values[store])
  @known_stores &= ~only(store)
  @stores_with_value &= ~only(store)
}

pub fn LoadStoreUnit.cancel(edit self, slots: Slots) {
  @unknown_stores &= ~slots
  @known_stores &= ~slots
  @stores_with_value &= ~slots
  @held_loads &= ~slots
  @starved_loads &= ~slots
  @ready_loads &= ~slots
  @read_loads &= ~slots
}
