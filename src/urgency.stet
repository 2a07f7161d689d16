// What a crew can rely on when it lists urgent segments.

part of batches

// Whether each batch that an urgent segment waits for is full of urgent ones, or holds an urgent
// neighbor of it. Then it couldn't come out sooner even if all the others gave way.
pub spec fn puts_urgent_first(batches: [Set<Hex>], spares: Spares?, urgent: Set<Hex>) -> Bool {
  every j, batch in batches {
    every at in batch {
      if urgent.has(at) {
        every i in 0..j {
          (batches[i].size == spares and every other in batches[i] { urgent.has(other) })
            or any other in batches[i] { urgent.has(other) and are_neighbors(at, other) }
        }
      }
    }
  }
}

// If the urgent segments that are due can come out together, they're all in the first batch.
pub proof fn urgent_start_first_batch(due: Set<Hex>, spares: Spares?, urgent: Set<Hex>, at: Hex) {
  spec urgent_due = due.intersection(urgent)
  spec batches = plan_in_turn(due, spares, urgent)

  require has_no_neighbors(urgent_due), is_within(urgent_due, spares), urgent_due.has(at)

  claim batches.size > 0 and batches[0].has(at)

  prove times_removed(batches, at) == 1
  same_batch_is_open(urgent_due, batches[0], at, spares, urgent)
}

pub proof fn list_with_none_due_changes_nothing(due: Set<Hex>, spares: Spares?, urgent: Set<Hex>) {
  require every at in urgent { not due.has(at) }
  claim plan_in_turn(due, spares, urgent) == plan_in_turn(due, spares, Set())

  // The usual plan holds no urgent segment, so it follows the urgent order too.
  spec usual = plan_in_turn(due, spares, Set())
  order_ignores_absent(usual, spares, urgent)
  spec batches = plan_in_turn(due, spares, urgent)
  order_leaves_one_plan(batches, usual, due, spares, queue_of(due, urgent), urgent)
}
