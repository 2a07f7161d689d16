// Why a plan with spares is safe, and follows the order.

part of batches

spec fn is_open_to(batch: Set<Hex>, at: Hex, spares: Int) -> Bool {
  batch.size < spares and every other in batch { not are_neighbors(at, other) }
}

spec fn is_plan_so_far(batches: [Set<Hex>], placed: [Hex], spares: Int) -> Bool {
  (every at: Hex {
    times_removed(batches, at) == if placed.has(at) { 1 } else { 0 }
  })
    and (every batch in batches { has_no_neighbors(batch) })
    and is_filled_in_turn(batches, spares)
}

// Whether `after` is `before` with this segment added to the batch at `index`, which may be new.
spec fn has_joined(before: [Set<Hex>], after: [Set<Hex>], at: Hex, index: Int) -> Bool {
  0 <= index <= before.size
    and after.size == max(before.size, index + 1)
    and (every i in 0..before.size { i == index or identical(after[i], before[i]) })
    and 1 <= after[index].size <= (if index < before.size { before[index].size + 1 } else { 1 })
    and every other: Hex {
      after[index].has(other) == (other == at or (index < before.size and before[index].has(other)))
    }
}

proof fn joining_adds_one(before: [Set<Hex>], after: [Set<Hex>], at: Hex, index: Int, other: Hex) {
  require has_joined(before, after, at, index), times_removed(before, at) == 0
  claim times_removed(after, other) == if other == at { 1 } else { times_removed(before, other) }

  if index < before.size {
    prove not before[index].has(at)
    prove identical(after, before.with_item_at(index, after[index]))
  } else {
    prove identical(after, before + [after[index]])
  }
}

proof fn joining_keeps_order(
  before: [Set<Hex>],
  after: [Set<Hex>],
  at: Hex,
  index: Int,
  spares: Int,
) {
  require has_joined(before, after, at, index), is_filled_in_turn(before, spares), spares >= 1
  require every i in 0..index { turns_away(before[i], at, spares) }
  require index == before.size or before[index].size < spares
  claim is_filled_in_turn(after, spares)

  prove every other: Hex {
    every i in 0..before.size {
      if turns_away(before[i], other, spares) { turns_away(after[i], other, spares) }
    }
  }
}

proof fn joining_keeps_plan(
  before: [Set<Hex>],
  after: [Set<Hex>],
  queue: [Hex],
  turn: Int,
  index: Int,
  spares: Int,
) {
  require 0 <= turn < queue.size, spares >= 1
  require every i in 0..turn { comes_before(queue[i], queue[turn]) }
  require is_plan_so_far(before, queue[..turn], spares),
    has_joined(before, after, queue[turn], index)
  require every i in 0..index { not is_open_to(before[i], queue[turn], spares) }
  require index == before.size or is_open_to(before[index], queue[turn], spares)
  claim is_plan_so_far(after, queue[..turn + 1], spares)

  spec at = queue[turn]
  prove not queue[..turn].has(at)
  prove every other: Hex {
    times_removed(after, other) == if queue[..turn + 1].has(other) { 1 } else { 0 }
  } by {
    joining_adds_one(before, after, at, index, other)
  }

  prove every batch in before {
    every other in batch { comes_before(other, at) }
  } by {
    prove times_removed(before, other) > 0
  }

  prove every other: Hex { are_neighbors(at, other) == are_neighbors(other, at) }
  prove has_no_neighbors(after[index])
  joining_keeps_order(before, after, at, index, spares)
}
