// Why a plan made in turn is safe and follows the order, and why no other plan does. Any choice of
// its batches follows the order too, so it has to be the plan for their segments.

part of batches

spec fn is_open_to(batch: Set<Hex>, at: Hex, spares: Spares?) -> Bool {
  has_room(batch, spares) and every other in batch { not are_neighbors(at, other) }
}

spec fn is_plan_so_far(
  batches: [Set<Hex>],
  placed: [Hex],
  spares: Spares?,
  urgent: Set<Hex>,
) -> Bool {
  (every at: Hex {
    times_removed(batches, at) == if placed.has(at) { 1 } else { 0 }
  })
    and (every batch in batches { has_no_neighbors(batch) })
    and is_filled_in_turn(batches, spares, urgent)
}

// Whether `after` is `before` with this segment added to the batch at `index`, which may be new.
spec fn has_joined(before: [Set<Hex>], after: [Set<Hex>], at: Hex, index: Int) -> Bool {
  0 <= index <= before.size
    and after.size == max(before.size, index + 1)
    and (every i in 0..before.size { i == index or identical(after[i], before[i]) })
    and 1 <= after[index].size <= (if index < before.size { before[index].size + 1 } else { 1 })
    and every other: Hex {
      after[index].has(other) == (other == at or (index < before.size and before[index].has(other)))
    }
}

proof fn joining_adds_one(before: [Set<Hex>], after: [Set<Hex>], at: Hex, index: Int, other: Hex) {
  require has_joined(before, after, at, index), times_removed(before, at) == 0
  claim times_removed(after, other) == if other == at { 1 } else { times_removed(before, other) }
}

proof fn joining_keeps_order(
  before: [Set<Hex>],
  after: [Set<Hex>],
  at: Hex,
  index: Int,
  spares: Spares?,
  urgent: Set<Hex>,
) {
  require has_joined(before, after, at, index), is_filled_in_turn(before, spares, urgent)
  require every i in 0..index { turns_away(before[i], at, spares, urgent) }
  require index == before.size or has_room(before[index], spares)
  claim is_filled_in_turn(after, spares, urgent)

  prove every other: Hex {
    every i in 0..before.size {
      if turns_away(before[i], other, spares, urgent) {
        turns_away(after[i], other, spares, urgent)
      }
    }
  }
}

proof fn joining_keeps_plan(
  before: [Set<Hex>],
  after: [Set<Hex>],
  queue: [Hex],
  turn: Int,
  index: Int,
  spares: Spares?,
  urgent: Set<Hex>,
) {
  require 0 <= turn < queue.size
  require every i in 0..turn { comes_before(queue[i], queue[turn], urgent) }
  require is_plan_so_far(before, queue[..turn], spares, urgent),
    has_joined(before, after, queue[turn], index)
  require every i in 0..index { not is_open_to(before[i], queue[turn], spares) }
  require index == before.size or is_open_to(before[index], queue[turn], spares)
  claim is_plan_so_far(after, queue[..turn + 1], spares, urgent)

  spec at = queue[turn]
  prove not queue[..turn].has(at)
  prove every other: Hex {
    times_removed(after, other) == if queue[..turn + 1].has(other) { 1 } else { 0 }
  } by {
    joining_adds_one(before, after, at, index, other)
  }

  prove every batch in before {
    every other in batch { comes_before(other, at, urgent) }
  } by {
    prove times_removed(before, other) > 0
  }

  prove every other: Hex { are_neighbors(at, other) == are_neighbors(other, at) }
  prove has_no_neighbors(after[index])
  joining_keeps_order(before, after, at, index, spares, urgent)
}

proof fn part_of_plan_is_plan(
  whole: [Set<Hex>],
  due: Set<Hex>,
  spares: Spares?,
  kept: [Int],
  others: [Set<Hex>],
  left: Set<Hex>,
  urgent: Set<Hex>,
) {
  require is_safe_plan(whole, due), is_filled_in_turn(whole, spares, urgent)
  require are_rising_indexes(kept, whole.size), identical(others, kept.map(i => whole[i]))
  require every at: Hex {
    left.has(at) == any i in kept { whole[i].has(at) }
  }

  claim is_safe_plan(others, left) and is_filled_in_turn(others, spares, urgent)

  prove every at: Hex { times_removed(others, at) <= 1 }
}

spec fn is_in_batch(batches: [Set<Hex>], index: Int, at: Hex) -> Bool {
  0 <= index < batches.size and batches[index].has(at)
}

spec fn agree_on(one: [Set<Hex>], other: [Set<Hex>], at: Hex) -> Bool {
  every index: Int { is_in_batch(one, index, at) == is_in_batch(other, index, at) }
}

// If two plans agree until a segment's turn, a batch that takes it in one can't refuse it in the
// other.
proof fn same_batch_is_open(
  one: Set<Hex>,
  other: Set<Hex>,
  at: Hex,
  spares: Spares?,
  urgent: Set<Hex>,
) {
  require one.has(at), is_within(one, spares), has_no_neighbors(one)
  require every earlier in other {
    if comes_before(earlier, at, urgent) { one.has(earlier) }
  }

  claim not turns_away(other, at, spares, urgent)

  if every earlier in other { comes_before(earlier, at, urgent) } {
    pigeonhole(other.keys(), each => each, one.keys())
  }
}

proof fn order_decides_batch(
  one: [Set<Hex>],
  other: [Set<Hex>],
  due: Set<Hex>,
  spares: Spares?,
  at: Hex,
  urgent: Set<Hex>,
) {
  require is_safe_plan(one, due), is_filled_in_turn(one, spares, urgent)
  require is_safe_plan(other, due), is_filled_in_turn(other, spares, urgent)
  require every earlier in due {
    if comes_before(earlier, at, urgent) { agree_on(one, other, earlier) }
  }

  require due.has(at)
  claim agree_on(one, other, at)

  joins_no_later(one, other, due, spares, at, urgent)
  joins_no_later(other, one, due, spares, at, urgent)
}

proof fn joins_no_later(
  one: [Set<Hex>],
  other: [Set<Hex>],
  due: Set<Hex>,
  spares: Spares?,
  at: Hex,
  urgent: Set<Hex>,
) {
  require is_safe_plan(one, due), is_filled_in_turn(one, spares, urgent)
  require is_safe_plan(other, due), is_filled_in_turn(other, spares, urgent)
  require every earlier in due {
    if comes_before(earlier, at, urgent) { agree_on(one, other, earlier) }
  }

  claim every i in 0..one.size {
    every j in 0..other.size {
      if one[i].has(at) and other[j].has(at) { j <= i }
    }
  } by {
    if i < j {
      prove every earlier in other[i] {
        if comes_before(earlier, at, urgent) { one[i].has(earlier) }
      } by {
        prove is_in_batch(other, i, earlier)
        prove agree_on(one, other, earlier)
      }

      same_batch_is_open(one[i], other[i], at, spares, urgent)
    }
  }
}

// The queue that `in_turn` returns, in arithmetic that can't overflow.
spec fn queue_of(due: Set<Hex>, urgent: Set<Hex>) -> [Hex] {
  claim is_queue_of(result, due, urgent)

  due.keys().sorted_by(at => (not urgent.has(at), (at.q - at.r).floor_mod(3), at.r, at.q))
}

proof fn agree_until(
  one: [Set<Hex>],
  other: [Set<Hex>],
  due: Set<Hex>,
  spares: Spares?,
  queue: [Hex],
  turn: Int,
  urgent: Set<Hex>,
) {
  require is_safe_plan(one, due), is_filled_in_turn(one, spares, urgent)
  require is_safe_plan(other, due), is_filled_in_turn(other, spares, urgent)
  require is_queue_of(queue, due, urgent), 0 <= turn <= queue.size
  claim every i in 0..turn { agree_on(one, other, queue[i]) }

  if turn > 0 {
    agree_until(one, other, due, spares, queue, turn - 1, urgent)
    order_decides_batch(one, other, due, spares, queue[turn - 1], urgent)
  }
}

proof fn order_leaves_one_plan(
  one: [Set<Hex>],
  other: [Set<Hex>],
  due: Set<Hex>,
  spares: Spares?,
  queue: [Hex],
  urgent: Set<Hex>,
) {
  require is_safe_plan(one, due), is_filled_in_turn(one, spares, urgent)
  require is_safe_plan(other, due), is_filled_in_turn(other, spares, urgent)
  require is_queue_of(queue, due, urgent)
  claim one == other

  agree_until(one, other, due, spares, queue, queue.size, urgent)

  prove every i, batch in one {
    every at in batch { is_in_batch(other, i, at) }
  } by {
    prove agree_on(one, other, at)
  }

  prove every i, batch in other {
    every at in batch { is_in_batch(one, i, at) }
  } by {
    prove agree_on(one, other, at)
  }

  prove if one.size > other.size { is_in_batch(one, other.size, one[other.size].keys()[0]) }
  prove if other.size > one.size { is_in_batch(other, one.size, other[one.size].keys()[0]) }
  prove one.size == other.size
  prove every i, batch in one { batch == other[i] }
}

proof fn order_ignores_absent(batches: [Set<Hex>], spares: Spares?, urgent: Set<Hex>) {
  require is_filled_in_turn(batches, spares, Set())
  require every batch in batches {
    every at in batch { not urgent.has(at) }
  }

  claim is_filled_in_turn(batches, spares, urgent)
}
