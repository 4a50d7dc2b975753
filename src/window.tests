test "age follows the ring past its last slot" {
  var window = Window { head: 62 }
  expect [window.push(), window.push(), window.push(), window.push()] == [62, 63, 0, 1]
  expect window.older_than(0) == only(62) | only(63)
  expect window.oldest(only(1) | only(63)) == 63 and window.newest(only(1) | only(63)) == 1

  window.pop_oldest()
  window.pop_oldest()
  expect window == Window { head: 0, size: 2 }
}

test "each slot of a set is visited once" (slots: Slots) {
  expect each_slot(slots).map(slot => Int(slot))
    == List.filled_by(slot_count, slot => slot).filter(slot => has(slots, slot))
}
