import ./memory { AccessSize }

// With so few cycles and addresses, stores often become known together, and often overlap.
const cycle_count = 4
type Cycle = Int where 0 <= it < cycle_count
type Near = Int where -4 <= it <= 4

// A load or a store, and the cycle in which its address becomes known.
data Access { start: Near, size: AccessSize, known: Cycle }
data Store { access: Access, is_learned: Bool }

fn Access.span(self) -> Span { Span { address: u16.wrap(@start), size: @size } }

// What happened to a load.
data Outcome {
  read: Cycle,
  waits: List<Wait>,
  collisions: List<(Cycle, Pc)>,  // every store that it turned out to have read too early for
}

// Runs a program of some stores and then a load. The stores have their values from the start.
fn play(
  policy: Policy,
  stores: [Store],
  load: Access,
  head: Slot,
  max_wait: MaxWait? = none,
) -> Outcome {
  var learned = LearnedPairs.new(stores.size + 1, 1)
  for pc, store in stores {
    if store.is_learned {
      learned.note_collision(Pair { load: stores.size, store: pc })
    }
  }

  var unit = LoadStoreUnit.new(policy, learned), ring = Window { head }
  for pc in 0..stores.size {
    slot = ring.push()
    unit.add_store(slot, pc)
    unit.set_store_value(slot, 0)
  }

  load_slot = ring.push()
  unit.add_load(load_slot, stores.size)
  contents = Memory.new([])
  var read_cycles = List<Cycle>(), collisions = List<(Cycle, Pc)>()
  for cycle in 0..cycle_count {
    for pc, store in stores {
      if store.access.known != cycle { continue }
      too_early = unit.set_store_address(ring, ring.slot_at(pc), store.access.span(), cycle)
      if too_early != 0 { collisions.push((cycle, pc)) }
    }

    if load.known == cycle { unit.set_load_address(ring, load_slot, load.span(), cycle) }
    if max_wait is some(cycles) { unit.give_up_long_waits(ring, cycle, cycles) }
    if unit.read_ready_loads(ring, contents) != 0 { read_cycles.push(cycle) }
  }

  [read_cycle] = read_cycles else panic("a load reads once")
  Outcome { read: read_cycle, waits: unit.waits_of(load_slot), collisions }
}

// This doesn't say how to account for a wait. It tries what would have happened without it.
test "a cycle of waiting is needed just if reading in it would have collided" (
  drafts: List<Store>,
  load: Access,
  head: Slot,
  timer: Cycle,
) {
  stores = drafts.first_items(slot_count - 1)
  max_wait: MaxWait? = each(none, timer)
  for policy in Policy.all {
    actual = play(policy, stores, load, head, max_wait)
    var needed = 0, needless = 0, blamed: Pc? = none
    for cycle in load.known..actual.read {
      hasty = play(:never_wait, stores, Access { ..load, known: cycle }, head)
      if hasty.collisions.last_where(((known, _)) => known <= actual.read) is some((_, store)) {
        needed += 1
        blamed = store
      } else {
        needless += 1
      }
    }

    expect actual.waits.filter(wait => wait.is_needed).sum(wait => wait.cycles) == needed
    expect actual.waits.filter(wait => not wait.is_needed).sum(wait => wait.cycles) == needless
    expect actual.waits.first_where(wait => wait.is_needed)?.pair.store == blamed
  }
}

test "a load reads when its stores are known or its time is up, whichever is sooner" (
  drafts: List<Store>,
  load: Access,
  head: Slot,
  max_wait: Cycle,
) {
  stores = drafts.first_items(slot_count - 1)
  for policy in Policy.all {
    expect play(policy, stores, load, head, max_wait).read
      == min(play(policy, stores, load, head).read, load.known + max_wait)
  }
}

test "a needed wait renews only the pair that it's blamed on, and teaches none" {
  // The load is held for store 0, and one more needless wait would make it forget that pair.
  // Store 1 becomes known in the same cycle as store 0, and gives the load its byte.
  (held_for, supplier) = (Pair { load: 2, store: 0 }, Pair { load: 2, store: 1 })
  var learned = LearnedPairs.new(3, 2)
  learned.note_collision(held_for)
  learned.note_wait(Wait { pair: held_for, cycles: 1, is_needed: false })

  var unit = LoadStoreUnit.new(:learn, learned), waits = List<Wait>()
  ring = Window { size: 3 }
  for store in 0..2 {
    unit.add_store(store, store)
    unit.set_store_value(store, 0)
  }

  unit.add_load(2, 2)
  unit.set_load_address(ring, 2, Span { address: 1, size: 1 }, 0)
  for store in 0..2 {
    expect unit.set_store_address(ring, store, Span { address: u16(store), size: 1 }, 5) == 0
  }

  expect unit.read_ready_loads(ring, Memory.new([])) == only(2)
  unit.retire_load(2, wait => waits.push(wait))
  expect waits == [Wait { pair: supplier, cycles: 5, is_needed: true }]
  expect unit.learned.has(held_for) and not unit.learned.has(supplier)

  unit.learned.note_wait(Wait { pair: held_for, cycles: 1, is_needed: false })
  expect not unit.learned.has(held_for)
}
