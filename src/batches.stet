// Groups segments into batches that can be taken out together.

part in_turn, urgency, proofs/batches, proofs/in_turn

import ./hex { Hex, are_neighbors }

// Colors the whole honeycomb with three colors, so that neighbors always differ.
fn color_of(at: Hex) -> Int { (at.q - at.r).floor_mod(3) }

// Whether each pair of neighbors in `places` has one segment in `chosen` and one outside it.
spec fn is_split(chosen: Set<Hex>, places: Set<Hex>) -> Bool {
  every a in places {
    every b in places {
      if are_neighbors(a, b) { chosen.has(a) != chosen.has(b) }
    }
  }
}

// Returns every other segment of each patch of neighbors. It's only a proposal, since a patch with
// a ring of odd length can't be split in two.
fn alternate(due: Set<Hex>) -> Set<Hex> {
  claim every other: Set<Hex> {
    if is_split(other, due) { is_split(result, due) }
  }

  claim if has_no_neighbors(due) { result.is_empty() }

  var reached = Set<Hex>(), chosen = Set<Hex>(), pending = List<Hex>()
  for start in due {
    invariant pending.is_empty()
    invariant every at in due { _rest.has(at) or reached.has(at) }
    invariant every at in chosen { reached.has(at) }
    invariant every at in reached { due.has(at) and is_explored(at, reached, due) }
    invariant every other: Set<Hex> {
      if is_split(other, due) { is_split(chosen, reached) }
    }

    invariant if has_no_neighbors(due) { chosen.is_empty() }

    spec search = Search { due, start, reached, chosen }
    if reached.add(start) { pending.push(start) }
    while pending.pop() is some(at) {
      invariant search.has_grown_to(reached, chosen) and search.is_forced(reached, chosen)
      invariant every a in pending { reached.has(a) and not search.reached.has(a) }
      invariant every a in reached { pending.has(a) or is_explored(a, reached, due) }
      invariant if has_no_neighbors(due) { chosen.is_empty() }

      for i, next in at.neighbors() {
        invariant search.has_grown_to(reached, chosen) and search.is_forced(reached, chosen)
        invariant reached.has(at)
        invariant every a in pending { reached.has(a) and not search.reached.has(a) }
        invariant every a in reached { a == at or pending.has(a) or is_explored(a, reached, due) }
        invariant every a in at.neighbors()[..i] { reached.has(a) or not due.has(a) }
        invariant if has_no_neighbors(due) { chosen.is_empty() }

        prove are_neighbors(at, next) and due.has(at) and not search.reached.has(at)
        prove if has_no_neighbors(due) { not due.has(next) }
        spec reached_before = reached
        spec chosen_before = chosen
        if not due.has(next) or not reached.add(next) { continue }
        if not chosen.has(at) { chosen.add(next) }
        pending.push(next)
        proof step_is_forced(search, reached_before, chosen_before, reached, chosen, at, next)
      }
    }

    prove every other: Set<Hex> {
      if is_split(other, due) { is_split(chosen, reached) }
    } by {
      splits_join(search, reached, chosen, other)
    }
  }

  chosen
}

fn separates(chosen: Set<Hex>, due: Set<Hex>) -> Bool {
  claim result == is_split(chosen, due)

  due.all(a => a.neighbors().all(b => not due.has(b) or chosen.has(a) != chosen.has(b)))
}

pub spec fn times_removed(batches: [Set<Hex>], at: Hex) -> Int {
  batches.count(batch => batch.has(at))
}

pub spec fn has_no_neighbors(batch: Set<Hex>) -> Bool {
  every a in batch {
    every b in batch { not are_neighbors(a, b) }
  }
}

pub spec fn is_safe_plan(batches: [Set<Hex>], due: Set<Hex>) -> Bool {
  (every at: Hex {
    times_removed(batches, at) == if due.has(at) { 1 } else { 0 }
  }) and every batch in batches { has_no_neighbors(batch) }
}

// Returns none if two batches aren't enough.
fn split_in_two(due: Set<Hex>) -> List<Set<Hex>>? {
  claim if result is some(batches) { batches.size == 2 and is_safe_plan(batches, due) }
  claim if result is none {
    every other: Set<Hex> { not is_split(other, due) }
  }

  claim if has_no_neighbors(due) { result is some(batches) and batches[1].is_empty() }

  second = alternate(due)
  if not separates(second, due) { return none }
  [due.filter(at => not second.has(at)), due.filter(at => second.has(at))]
}

fn with_color(due: Set<Hex>, color: Int) -> Set<Hex> {
  claim every at: Hex { result.has(at) == (due.has(at) and color_of(at) == color) }
  claim has_no_neighbors(result)

  prove every a: Hex {
    every b: Hex {
      if are_neighbors(a, b) { color_of(a) != color_of(b) }
    }
  } by {
    neighbors_differ(a, b)
  }

  due.filter(at => color_of(at) == color)
}

proof fn neighbors_differ(a: Hex, b: Hex) {
  claim if are_neighbors(a, b) { color_of(a) != color_of(b) }

  prove if are_neighbors(a, b) { -1 <= a.q - b.q <= 1 and -1 <= a.r - b.r <= 1 }
}

fn split_in_three(due: Set<Hex>) -> List<Set<Hex>> {
  claim result.size == 3 and is_safe_plan(result, due)

  [with_color(due, 0), with_color(due, 1), with_color(due, 2)]
}

// Returns as few batches as will do.
pub fn plan_fewest(due: Set<Hex>) -> List<Set<Hex>> {
  claim is_safe_plan(result, due)
  claim result.size <= 3 and every batch in result { not batch.is_empty() }
  claim every other: List<Set<Hex>> {
    if is_safe_plan(other, due) { result.size <= other.size }
  } by {
    what_few_batches_show(other, due)
  }

  batches = split_in_two(due) else split_in_three(due)
  batches.filter(batch => not batch.is_empty())
}
