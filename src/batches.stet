// Groups segments into batches that can be taken out together.

import ./hex { Hex, are_neighbors }

// Colors the whole honeycomb with three colors, so that neighbors always differ.
fn color_of(at: Hex) -> Int { (at.q - at.r).floor_mod(3) }

// Returns every other segment of each patch of neighbors. It's only a proposal, since a patch with
// a ring of odd length can't be split in two.
fn alternate(due: Set<Hex>) -> Set<Hex> {
  var reached = Set<Hex>(), chosen = Set<Hex>(), pending = List<Hex>()
  for start in due {
    if reached.add(start) { pending.push(start) }
    while pending.pop() is some(at) {
      for next in at.neighbors() {
        if not due.has(next) or not reached.add(next) { continue }
        if not chosen.has(at) { chosen.add(next) }
        pending.push(next)
      }
    }
  }

  chosen
}

// Whether each pair of neighbors that are due has one segment in `chosen` and one outside it.
fn separates(chosen: Set<Hex>, due: Set<Hex>) -> Bool {
  claim if result {
    every a in due {
      every b in due {
        if are_neighbors(a, b) { chosen.has(a) != chosen.has(b) }
      }
    }
  }

  due.all(a => a.neighbors().all(b => not due.has(b) or chosen.has(a) != chosen.has(b)))
}

pub spec fn times_removed(batches: [Set<Hex>], at: Hex) -> Int {
  batches.count(batch => batch.has(at))
}

pub spec fn has_no_neighbors(batch: Set<Hex>) -> Bool {
  every a in batch {
    every b in batch { not are_neighbors(a, b) }
  }
}

pub spec fn is_safe_plan(batches: [Set<Hex>], due: Set<Hex>) -> Bool {
  (every at: Hex {
    times_removed(batches, at) == if due.has(at) { 1 } else { 0 }
  }) and every batch in batches { has_no_neighbors(batch) }
}

// Returns none if two batches aren't enough.
fn split_in_two(due: Set<Hex>) -> List<Set<Hex>>? {
  claim if result is some(batches) { batches.size == 2 and is_safe_plan(batches, due) }

  second = alternate(due)
  if not separates(second, due) { return none }
  [due.filter(at => not second.has(at)), due.filter(at => second.has(at))]
}

fn with_color(due: Set<Hex>, color: Int) -> Set<Hex> {
  claim every at: Hex { result.has(at) == (due.has(at) and color_of(at) == color) }
  claim has_no_neighbors(result)

  prove every a: Hex {
    every b: Hex {
      if are_neighbors(a, b) { color_of(a) != color_of(b) }
    }
  } by {
    neighbors_differ(a, b)
  }

  due.filter(at => color_of(at) == color)
}

proof fn neighbors_differ(a: Hex, b: Hex) {
  claim if are_neighbors(a, b) { color_of(a) != color_of(b) }

  prove if are_neighbors(a, b) { -1 <= a.q - b.q <= 1 and -1 <= a.r - b.r <= 1 }
}

fn split_in_three(due: Set<Hex>) -> List<Set<Hex>> {
  claim result.size == 3 and is_safe_plan(result, due)

  [with_color(due, 0), with_color(due, 1), with_color(due, 2)]
}

// Returns as few batches as will do.
pub fn plan(due: Set<Hex>) -> List<Set<Hex>> {
  claim is_safe_plan(result, due)
  claim result.size <= 3 and every batch in result { not batch.is_empty() }

  batches = split_in_two(due) else split_in_three(due)
  batches.filter(batch => not batch.is_empty())
}
