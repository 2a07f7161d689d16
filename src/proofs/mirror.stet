// Lemmas for the claims of `reconcile`.

part of mirror

// The first map isn't turned or flipped to fit the mirror that it laid out.
proof fn first_map_only_slides(first: Honeycomb, mirror: Mirror, slide: Placement, fit: Placement) {
  require mirror.is_laid_out_by(first, slide), is_only_fit(fit, first.marks, mirror.landmarks)
  claim fit == slide

  // Marks that fit can't have one letter in two places.
  prove every a in first.marks {
    every b in first.marks {
      if a.letter == b.letter { a.at == b.at }
    }
  }
}
