// The order of the instructions that are in flight. Each has a slot in a ring of 64, so any set of
// them is one u64, and a question such as "is any older store's address unknown?" is a few bit
// operations.

pub const slot_count = 64

pub type Slot = Int where 0 <= it < slot_count

// A set of slots. Slot n is bit n.
pub type Slots = u64

pub fn only(slot: Slot) -> Slots {
  claim every other in 0..64 { has(result, other) == (other == slot) } by bits

  u64(1) << slot
}

pub fn has(slots: Slots, slot: Slot) -> Bool { (slots >> slot) & 1 == 1 }

// Goes through the slots by number, for work whose order doesn't matter.
pub inline fn each_slot(slots: Slots) -> SlotIterator { SlotIterator { left: slots } }

pub data SlotIterator { left: Slots }

pub SlotIterator is Iterator {
  inline fn next(edit self) -> Slot? {
    claim (result is none) == (old @left == 0)
    claim if result is none { @left == 0 }
    claim if result is some(slot) {
      has(old @left, slot) and @left == old @left & ~only(slot)
    } by bits

    if @left == 0 { return none }
    slot = @left.trailing_zeros()
    @left &= @left - 1
    slot
  }
}

pub inline fn slots_where(slots: Slots, keep: fn(Slot) -> Bool) -> Slots {
  claim every slot in 0..slot_count { has(result, slot) == (has(slots, slot) and keep(slot)) }

  var kept = u64(0)
  for slot in each_slot(slots) {
    invariant every other in 0..slot_count {
      if has(_rest.left, other) {
        has(slots, other) and not has(kept, other)
      } else {
        has(kept, other) == (has(slots, other) and keep(other))
      }
    }

    if keep(slot) { kept |= only(slot) }
  }

  kept
}

pub inline fn remove_from_each(edit sets: [Slots], slots: Slots) {
  claim every i in 0..sets.size { sets[i] == (old sets)[i] & ~slots }

  for edit set in sets { set &= ~slots }
}

// The oldest instruction is in the slot `head`, and the others follow it around the ring.
pub data Window { head: Slot = 0, size: Occupancy = 0 }
type Occupancy = Int where 0 <= it <= slot_count

// Returns how many instructions are ahead of this one.
pub fn Window.age_rank(self, slot: Slot) -> Slot {
  claim result == if slot >= @head { slot - @head } else { slot + slot_count - @head }

  (slot - @head) & (slot_count - 1)
}

pub fn Window.slot_at(self, rank: Int) -> Slot { (@head + rank) & (slot_count - 1) }

pub fn Window.older_than(self, slot: Slot) -> Slots {
  claim every other in 0..64 { has(result, other) == (@age_rank(other) < @age_rank(slot)) } by bits

  (only(@age_rank(slot)) - 1).rotate_left(@head)
}

// This includes the empty slots.
pub fn Window.newer_than(self, slot: Slot) -> Slots {
  claim every other in 0..64 { has(result, other) == (@age_rank(other) > @age_rank(slot)) } by bits

  ~(@older_than(slot) | only(slot))
}

pub fn Window.oldest(self, slots: Slots) -> Slot {
  require slots != 0
  claim has(slots, result) by bits
  claim slots & @older_than(result) == 0 by bits

  @slot_at(slots.rotate_right(@head).trailing_zeros())
}

pub fn Window.newest(self, slots: Slots) -> Slot {
  require slots != 0
  claim has(slots, result) by bits
  claim slots & @newer_than(result) == 0 by bits

  @slot_at(slot_count - 1 - slots.rotate_right(@head).leading_zeros())
}

// Returns the slot for a new instruction.
pub fn Window.push(edit self) -> Slot {
  @size += 1
  @slot_at(@size - 1)
}

pub fn Window.pop_oldest(edit self) {
  @size -= 1
  @head = @slot_at(1)
}

// Drops all but the oldest `kept` instructions, and returns every slot that's now empty.
pub fn Window.truncate(edit self, kept: Size) -> Slots {
  require kept <= @size
  claim @size == kept and @head == old @head
  claim every slot in 0..64 { has(result, slot) == (@age_rank(slot) >= kept) } by bits

  @size = kept
  if kept == slot_count { 0 } else { ~@older_than(@slot_at(kept)) }
}

// Whether one slot comes before another, in a window that starts at `head`.
pub spec fn is_older(head: Slot, slot: Slot, other: Slot) -> Bool {
  Window { head }.age_rank(slot) < Window { head }.age_rank(other)
}

// Returns the newest of the slots that come before this one, if any does.
pub spec fn newest_before(head: Slot, slots: Slots, slot: Slot) -> Slot? {
  opaque

  claim if result is some(found) { has(slots, found) and is_older(head, found, slot) }
  claim every other in 0..slot_count {
    if has(slots, other) and is_older(head, other, slot) {
      result is some(found) and not is_older(head, found, other)
    }
  }

  older = slots & Window { head }.older_than(slot)
  if older == 0 { none } else { Window { head }.newest(older) }
}

pub proof fn newer_slots_are_ignored(head: Slot, before: Slots, now: Slots, slot: Slot) {
  require every other in 0..slot_count {
    if is_older(head, other, slot) { has(now, other) == has(before, other) }
  }

  claim newest_before(head, now, slot) == newest_before(head, before, slot)
}

pub proof fn the_oldest_slot_leaves(head: Slot, before: Slots, now: Slots, slot: Slot) {
  require slot != head
    and every other in 0..slot_count { has(now, other) == (has(before, other) and other != head) }

  spec was = newest_before(head, before, slot)
  claim newest_before((head + 1) % slot_count, now, slot) == if was == head { none } else { was }
}
