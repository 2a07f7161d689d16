// Fills batches a segment at a time, in a fixed order. That's for a crew that can only take out as
// many segments as it has spares, or that has urgent ones to take out first.

part of batches

// The most segments that a batch may hold. Where it's none, a batch may have any size.
pub type Spares = Int where it >= 1

pub spec fn is_within(batch: Set<Hex>, spares: Spares?) -> Bool {
  if spares is some(limit) { batch.size <= limit }
}

spec fn has_room(batch: Set<Hex>, spares: Spares?) -> Bool {
  if spares is some(limit) { batch.size < limit }
}

spec fn comes_before(a: Hex, b: Hex, urgent: Set<Hex>) -> Bool {
  if urgent.has(a) != urgent.has(b) { return urgent.has(a) }
  a_remainder = (a.q - a.r).floor_mod(3)
  b_remainder = (b.q - b.r).floor_mod(3)
  if a_remainder != b_remainder { return a_remainder < b_remainder }
  if a.r != b.r { a.r < b.r } else { a.q < b.q }
}

// Whether a batch was already full, or held a neighbor, when this segment's turn came.
spec fn turns_away(batch: Set<Hex>, at: Hex, spares: Spares?, urgent: Set<Hex>) -> Bool {
  (batch.size == spares and every other in batch { comes_before(other, at, urgent) })
    or any other in batch { comes_before(other, at, urgent) and are_neighbors(at, other) }
}

// Whether each batch is within the limit, and no segment could have joined an earlier one.
pub spec fn is_filled_in_turn(batches: [Set<Hex>], spares: Spares?, urgent: Set<Hex>) -> Bool {
  (every batch in batches { batch.size >= 1 and is_within(batch, spares) })
    and every j, batch in batches {
      every at in batch {
        every i in 0..j { turns_away(batches[i], at, spares, urgent) }
      }
    }
}

spec fn is_queue_of(queue: [Hex], due: Set<Hex>, urgent: Set<Hex>) -> Bool {
  (every at: Hex { queue.has(at) == due.has(at) }) and every j, at in queue {
    every i in 0..j { comes_before(queue[i], at, urgent) }
  }
}

fn in_turn(due: Set<Hex>, urgent: Set<Hex>) -> List<Hex> {
  claim is_queue_of(result, due, urgent)

  due.keys().sorted_by(at => (not urgent.has(at), color_of(at), at.r, at.q))
}

fn can_join(batch: Set<Hex>, at: Hex, spares: Spares?) -> Bool {
  claim result == is_open_to(batch, at, spares)

  if spares is some(limit) and batch.size >= limit { return false }
  not at.neighbors().any(next => batch.has(next))
}

// Each segment in turn joins the earliest batch that it can, or else starts a new one. The urgent
// ones go first, but by the same rule, since they may be neighbors or outnumber the spares.
pub fn plan_in_turn(due: Set<Hex>, spares: Spares?, urgent: Set<Hex>) -> List<Set<Hex>> {
  claim is_safe_plan(result, due)
  claim is_filled_in_turn(result, spares, urgent)

  queue = in_turn(due, urgent)
  var batches = List<Set<Hex>>(), first_with_room = 0
  for turn, at in queue {
    // The batches are already the plan for the segments that have had their turn.
    invariant is_plan_so_far(batches, queue[..turn], spares, urgent)
    invariant every i in 0..first_with_room { batches[i].size == spares }

    // This search is short. Only its own neighbors get past a batch that has room, and they can't
    // make up more than a few batches.
    var index = first_with_room
    while index < batches.size and not can_join(batches[index], at, spares) { index += 1 }

    spec before = batches
    if index == batches.size { batches.push(Set()) }
    batches[index].add(at)
    proof joining_keeps_plan(before, batches, queue, turn, index, spares, urgent)

    while first_with_room < batches.size and batches[first_with_room].size == spares {
      first_with_room += 1
    }
  }

  batches
}

// Let `kept` be the indexes of the batches that haven't been cleaned, and `left` their segments.
// Then the plan for what's left is just those batches, in the same order.
pub proof fn other_batches_stay(
  due: Set<Hex>,
  spares: Spares?,
  kept: List<Int>,
  left: Set<Hex>,
  urgent: Set<Hex>,
) {
  spec whole = plan_in_turn(due, spares, urgent)

  require are_rising_indexes(kept, whole.size)
  require every at: Hex {
    left.has(at) == any i in kept { whole[i].has(at) }
  }

  claim plan_in_turn(left, spares, urgent) == kept.map(i => whole[i])

  spec others = kept.map(i => whole[i])
  part_of_plan_is_plan(whole, due, spares, kept, others, left, urgent)
  order_leaves_one_plan(
    plan_in_turn(left, spares, urgent),
    others,
    left,
    spares,
    queue_of(left, urgent),
    urgent,
  )
}

pub spec fn are_rising_indexes(indexes: [Int], size: Int) -> Bool {
  every j, index in indexes {
    0 <= index < size and every i in 0..j { indexes[i] < index }
  }
}
