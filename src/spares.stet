// Batches for a crew that can only take out as many segments as it has spares.

part of batches

pub type Spares = Int where it >= 1

fn in_turn(due: Set<Hex>) -> List<Hex> { due.keys().sorted_by(at => (color_of(at), at.r, at.q)) }

fn can_join(batch: Set<Hex>, at: Hex, spares: Spares) -> Bool {
  batch.size < spares and not at.neighbors().any(next => batch.has(next))
}

// Each segment in turn joins the earliest batch that it can, or else starts a new one.
pub fn plan_with_spares(due: Set<Hex>, spares: Spares) -> List<Set<Hex>> {
  var batches = List<Set<Hex>>(), first_with_room = 0
  for at in in_turn(due) {
    // This search is short. Only its own neighbors get past a batch that has room, and they can't
    // make up more than a few batches.
    var index = first_with_room
    while index < batches.size and not can_join(batches[index], at, spares) { index += 1 }

    if index == batches.size { batches.push(Set()) }
    batches[index].add(at)

    while first_with_room < batches.size and batches[first_with_room].size == spares {
      first_with_room += 1
    }
  }

  batches
}
