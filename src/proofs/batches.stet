// Why no plan has fewer batches. Once a patch's first segment has its batch, a split in two leaves
// no choice for the rest of that patch. So if the search's split doesn't work, none does.

part of batches

// Whether a search has reached each of this segment's neighbors that's due.
spec fn is_explored(at: Hex, reached: Set<Hex>, due: Set<Hex>) -> Bool {
  every next in due {
    if are_neighbors(at, next) { reached.has(next) }
  }
}

// The search of one patch: where it starts, and what the patches before it left.
spec data Search { due: Set<Hex>, start: Hex, reached: Set<Hex>, chosen: Set<Hex> }

// Whether the search has only added to what the earlier patches left.
spec fn Search.has_grown_to(self, reached: Set<Hex>, chosen: Set<Hex>) -> Bool {
  reached.has(@start)
    and (every at in @reached { reached.has(at) and chosen.has(at) == @chosen.has(at) })
    and (every at in chosen { reached.has(at) })
    and (every at in reached { @due.has(at) })
}

// Whether `chosen` divides this patch just as `other` does, as far as it has been reached.
spec fn Search.agrees_with(self, other: Set<Hex>, reached: Set<Hex>, chosen: Set<Hex>) -> Bool {
  every at in reached {
    @reached.has(at) or chosen.has(at) == (other.has(at) != other.has(@start))
  }
}

spec fn Search.is_forced(self, reached: Set<Hex>, chosen: Set<Hex>) -> Bool {
  every other: Set<Hex> {
    if is_split(other, @due) { @agrees_with(other, reached, chosen) }
  }
}

// Any split puts `next` opposite its neighbor `at`, as the search does.
proof fn step_is_forced(
  search: Search,
  reached_before: Set<Hex>,
  chosen_before: Set<Hex>,
  reached: Set<Hex>,
  chosen: Set<Hex>,
  at: Hex,
  next: Hex,
) {
  require search.is_forced(reached_before, chosen_before)
  require reached_before.has(at), not search.reached.has(at)
  require search.due.has(at), search.due.has(next), are_neighbors(at, next)
  require chosen.has(next) != chosen_before.has(at)
  require every a in reached {
    a == next or (reached_before.has(a) and chosen.has(a) == chosen_before.has(a))
  }

  claim search.is_forced(reached, chosen)

  prove every other: Set<Hex> {
    if is_split(other, search.due) { search.agrees_with(other, reached, chosen) }
  }
}

// A new patch touches none of the earlier ones, so their splits can be put together.
proof fn splits_join(search: Search, reached: Set<Hex>, chosen: Set<Hex>, other: Set<Hex>) {
  require every at in search.reached { is_explored(at, search.reached, search.due) }
  require is_split(search.chosen, search.reached), search.has_grown_to(reached, chosen)
  require is_split(other, search.due), search.agrees_with(other, reached, chosen)
  claim is_split(chosen, reached)

  prove every a in reached {
    every b in reached {
      if are_neighbors(a, b) { chosen.has(a) != chosen.has(b) }
    }
  } by {
    prove are_neighbors(b, a)
    prove other.has(a) != other.has(b)
  }
}

proof fn what_few_batches_show(batches: [Set<Hex>], due: Set<Hex>) {
  require is_safe_plan(batches, due)
  claim if batches.size == 0 { due.is_empty() }
  claim if batches.size == 1 { has_no_neighbors(due) }
  claim if batches.size == 2 { is_split(batches[0], due) }
}
