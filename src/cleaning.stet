// Takes account of what has been cleaned, and plans the cleaning that's still due.

import ./batches { Spares, has_no_neighbors, is_safe_plan, times_removed }
import ./hex { Hex }
import ./mirror { Mirror }

// The urgent segments that are left once batch 1 is done. `waiting` has them by batch number.
pub data Outstanding { waiting: Map<Int, Set<Hex>>, not_due: Set<Hex> }

pub type Plan { pub readonly batches: List<Set<Hex>>, pub readonly outstanding: Outstanding }
  claim every at: Hex { times_removed(@batches, at) <= 1 }

pub fn mark_clean(edit merged: Mirror, cleaned: Set<Hex>) {
  claim identical(merged, Mirror { ..old merged, conditions: merged.conditions })
  claim every at: Hex {
    if cleaned.has(at) {
      merged.conditions.get(at) == :clean
    } else {
      merged.conditions.get(at) == (old merged.conditions).get(at)
    }
  }

  for at in cleaned { merged.conditions[at] = :clean }
}

// Without a number of spares, a batch may have any size.
fn choose_batches(merged: Mirror, spares: Spares?, urgent: Set<Hex>) -> List<Set<Hex>> {
  spec is_urgent_due = any at in urgent { merged.conditions.get(at) == :dirty }

  claim every at: Hex {
    times_removed(result, at) == if merged.conditions.get(at) == :dirty { 1 } else { 0 }
  }

  claim every batch in result { has_no_neighbors(batch) }
  claim batches.puts_urgent_first(result, spares, urgent)
  claim if spares is some(limit) {
    batches.is_filled_in_turn(result, limit, urgent)
      and every batch in result { batch.size <= limit }
  }

  claim if spares is none and is_urgent_due { batches.is_filled_in_turn(result, none, urgent) }

  claim if spares is none and not is_urgent_due { result.size <= 3 }
  claim every other: List<Set<Hex>> {
    if spares is none
        and not is_urgent_due
        and is_safe_plan(other, merged.places_that_are(:dirty)) {
      result.size <= other.size
    }
  }

  due = merged.places_that_are(:dirty)

  // Getting by with the fewest batches ties each segment's batch to those of the segments around
  // it. So an urgent segment could wait for the sake of others, and even one is reason to fill the
  // batches in turn, though that may take more of them.
  if spares is none and not due.has_any(urgent) { return batches.plan_fewest(due) }
  batches.plan_in_turn(due, spares, urgent)
}

spec fn waits_for(waiting: Map<Int, Set<Hex>>, at: Hex, number: Int) -> Bool {
  waiting.get(number) is some(places) and places.has(at)
}

fn find_outstanding(merged: Mirror, planned: [Set<Hex>], urgent: Set<Hex>) -> Outstanding {
  proved require every at: Hex {
    times_removed(planned, at) == if merged.conditions.get(at) == :dirty { 1 } else { 0 }
  }

  // A segment is listed for a later batch exactly if it's urgent, and is in that batch.
  claim every number, places in result.waiting {
    2 <= number <= planned.size and not places.is_empty()
  }

  claim every i in 1..planned.size {
    every at: Hex {
      waits_for(result.waiting, at, i + 1) == (urgent.has(at) and planned[i].has(at))
    }
  }

  // So that none goes unmentioned or is listed twice, "not due" has just those that get no batch.
  claim every at: Hex {
    result.not_due.has(at) == (urgent.has(at) and times_removed(planned, at) == 0)
  }

  var waiting = Map<Int, Set<Hex>>()
  for i in 1..planned.size {
    invariant every number, places in waiting { 2 <= number <= i and not places.is_empty() }
    invariant every j in 1..i {
      every at: Hex {
        waits_for(waiting, at, j + 1) == (urgent.has(at) and planned[j].has(at))
      }
    }

    places = planned[i].filter(at => urgent.has(at))
    if not places.is_empty() { waiting[i + 1] = places }
  }

  Outstanding { waiting, not_due: urgent.filter(at => merged.conditions[at] != :dirty) }
}

pub fn plan(merged: Mirror, spares: Spares?, urgent: Set<Hex>) -> Plan {
  planned = choose_batches(merged, spares, urgent)
  outstanding = find_outstanding(merged, planned, urgent)
  Plan { batches: planned, outstanding }
}
