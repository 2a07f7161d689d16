// Takes account of what has been cleaned, and plans the cleaning that's still due.

import ./batches { Spares, has_no_neighbors, is_safe_plan, times_removed }
import ./hex { Hex }
import ./mirror { Mirror }

pub fn mark_clean(edit merged: Mirror, cleaned: Set<Hex>) {
  claim identical(merged, Mirror { ..old merged, conditions: merged.conditions })
  claim every at: Hex {
    if cleaned.has(at) {
      merged.conditions.get(at) == :clean
    } else {
      merged.conditions.get(at) == (old merged.conditions).get(at)
    }
  }

  for at in cleaned { merged.conditions[at] = :clean }
}

// Without a number of spares, a batch may have any size.
pub fn choose_batches(merged: Mirror, spares: Spares?, urgent: Set<Hex>) -> List<Set<Hex>> {
  spec is_urgent_due = any at in urgent { merged.conditions.get(at) == :dirty }

  claim every at: Hex {
    times_removed(result, at) == if merged.conditions.get(at) == :dirty { 1 } else { 0 }
  }

  claim every batch in result { has_no_neighbors(batch) }
  claim batches.puts_urgent_first(result, spares, urgent)
  claim if spares is some(limit) {
    batches.is_filled_in_turn(result, limit, urgent)
      and every batch in result { batch.size <= limit }
  }

  claim if spares is none and is_urgent_due { batches.is_filled_in_turn(result, none, urgent) }

  claim if spares is none and not is_urgent_due { result.size <= 3 }
  claim every other: List<Set<Hex>> {
    if spares is none
        and not is_urgent_due
        and is_safe_plan(other, merged.places_that_are(:dirty)) {
      result.size <= other.size
    }
  }

  due = merged.places_that_are(:dirty)

  // Getting by with the fewest batches ties each segment's batch to those of the segments around
  // it. So an urgent segment could wait for the sake of others, and even one is reason to fill the
  // batches in turn, though that may take more of them.
  if spares is none and not due.has_any(urgent) { return batches.plan_fewest(due) }
  batches.plan_in_turn(due, spares, urgent)
}
