const pair = Pair { load: 3, store: 1 }
const needless = Wait { pair, cycles: 5, is_needed: false }
const needed = Wait { pair, cycles: 5, is_needed: true }

test "only the pair that collided is learned" {
  var pairs = LearnedPairs.new(4, 2)
  pairs.note_wait(needed)
  expect not pairs.has_any(3)

  pairs.note_collision(pair)
  expect pairs.has(pair) and pairs.has_any(3)
  expect not pairs.has(each(Pair { load: 3, store: 0 }, Pair { load: 2, store: 1 }))
}

test "a pair is forgotten after enough needless waits in a row" {
  var pairs = LearnedPairs.new(4, 2)
  other = Pair { load: 3, store: 2 }
  pairs.note_collision(pair)
  pairs.note_collision(other)
  pairs.note_wait(needless)
  if each(true, false) { pairs.note_wait(needed) } else { pairs.note_collision(pair) }
  pairs.note_wait(needless)
  expect pairs.has(pair)

  pairs.note_wait(needless)
  expect not pairs.has(pair) and pairs.has(other) and pairs.has_any(3)
}
