// Lemmas for the claims of `reconcile`.

part of mirror

// The first map isn't turned or flipped to fit the mirror that it laid out.
proof fn first_map_only_slides(first: Honeycomb, mirror: Mirror, slide: Placement, fit: Placement) {
  require mirror.is_laid_out_by(first, slide), is_only_fit(fit, first.marks, mirror.landmarks)
  claim fit == slide

  // Marks that fit can't have one letter in two places.
  prove every a in first.marks {
    every b in first.marks {
      if a.letter == b.letter { a.at == b.at }
    }
  }
}

// A map fits in only one way, so faces that agree as the maps were merged can't be at odds.
proof fn merged_maps_are_taken(mirror: Mirror, maps: [Honeycomb], placements: [Placement]) {
  require faces_agree(maps, placements)
  require every i in 0..placements.size { mirror.takes(maps[i], placements[i]) }
  claim mirror.takes_all(maps[..placements.size])
}

// Names the mirror on which a refused map has its fault.
proof fn fault_is_real(
  maps: [Honeycomb],
  i: Int,
  reason: Reason,
  mirror: Mirror,
  slide: Placement,
) {
  require 0 <= i < maps.size, mirror.is_laid_out_by(maps[0], slide)
  require reason.is_true_of(maps[i], maps[..i], mirror)
  claim any laid_out: Mirror {
    any placement: Placement {
      laid_out.is_laid_out_by(maps[0], placement)
        and reason.is_true_of(maps[i], maps[..i], laid_out)
    }
  }
}
