// Lemmas for standpoints.stet. A segment has two routes to the turned mirror: by its `view` and
// then the view's `refit`, or by its map's `fit` and then the `way` that the mirror turned. The
// marks take both routes to the same place, so the orientations agree, and so does every segment.

part of mirror

// Returns the orientation that takes this one back. A flip takes itself back.
spec fn undo(way: Orientation) -> Orientation {
  if way.is_flipped { way } else { Orientation { turns: (6 - way.turns) % 6 } }
}

proof fn undo_restores(way: Orientation, u: Step) { claim u.oriented(way).oriented(undo(way)) == u }

// Once one segment has landed, the orientation alone says where any other does.
proof fn lands_by_step(placement: Placement, a: Hex, a_to: Hex, b: Hex, b_to: Hex) {
  require lands(placement, a, a_to)
  claim lands(placement, b, b_to)
    == (step(a, b).oriented(placement.orientation) == step(a_to, b_to))
}

proof fn fit_lines_up(placement: Placement, marks: [Mark], landmarks: Landmarks) {
  require fits(placement, marks, landmarks)
  claim lines_up(placement.orientation, marks, landmarks)
}

proof fn true_map_lines_up(
  map: Honeycomb,
  first: Honeycomb,
  view: Placement,
  mirror: Mirror,
  slide: Placement,
) {
  require mirror.is_laid_out_by(first, slide), uses_each_letter_once(first.marks)
  require has_marks_of(map, first, view)
  claim lines_up(undo(view.orientation), map.marks, mirror.landmarks)
}

// A true map is flipped to fit exactly if it was drawn flipped.
proof fn true_map_flips_back(
  map: Honeycomb,
  first: Honeycomb,
  view: Placement,
  mirror: Mirror,
  slide: Placement,
) {
  require mirror.is_laid_out_by(first, slide), uses_each_letter_once(first.marks)
  require has_marks_of(map, first, view), alignment.has_triangle(map.marks)
  claim every fit: Placement {
    if mirror.takes(map, fit) { fit.orientation.is_flipped == view.orientation.is_flipped }
  } by {
    true_map_lines_up(map, first, view, mirror, slide)
    alignment.three_marks_are_enough(map.marks, mirror.landmarks)
    fit_lines_up(fit, map.marks, mirror.landmarks)
  }
}

// A wrong face is left out here, since it's a fault of two maps.
proof fn true_map_has_no_fault(
  map: Honeycomb,
  earlier: [Honeycomb],
  first: Honeycomb,
  view: Placement,
  mirror: Mirror,
  slide: Placement,
  reason: Reason,
) {
  require mirror.is_laid_out_by(first, slide), uses_each_letter_once(first.marks)
  require has_segments_of(map, first, view), has_marks_of(map, first, view)
  require alignment.has_triangle(map.marks)
  claim reason is :wrong_face(_) or not reason.is_true_of(map, earlier, mirror)

  true_map_lines_up(map, first, view, mirror, slide)
  alignment.three_marks_are_enough(map.marks, mirror.landmarks)
  prove every fit: Placement {
    every segment in map.segments {
      if fits(fit, map.marks, mirror.landmarks) {
        has_place_for(mirror.conditions, segment.at, fit)
      }
    }
  } by {
    fit_lines_up(fit, map.marks, mirror.landmarks)
    mark = map.marks[0]
    if first.marks.first_where(each => each.letter == mark.letter) is some(known)
        and mirror.landmarks.get(mark.letter) is some(landmark)
        and first.segments.first_where(each => lands(view, each.at, segment.at)) is some(source) {
      prove every to: Hex {
        if lands(slide, source.at, to) { lands(fit, segment.at, to) }
      } by {
        lands_by_step(view, known.at, mark.at, source.at, segment.at)
        lands_by_step(slide, known.at, landmark, source.at, to)
        lands_by_step(fit, mark.at, landmark, segment.at, to)
      }
    }
  }
}

// Returns the orientation that does what `first` and then `second` do.
spec fn then(first: Orientation, second: Orientation) -> Orientation {
  turns = second.turns + if second.is_flipped { 6 - first.turns } else { first.turns }
  Orientation { is_flipped: first.is_flipped != second.is_flipped, turns: turns % 6 }
}

proof fn then_does_both(first: Orientation, second: Orientation, u: Step) {
  claim u.oriented(first).oriented(second) == u.oriented(then(first, second))
}

// Whether it comes to the same to orient by `view` and then `refit`, or by `fit` and then `way`.
spec fn agree(view: Orientation, refit: Orientation, fit: Orientation, way: Orientation) -> Bool {
  then(view, refit) == then(fit, way)
}

proof fn steps_agree(
  view: Orientation,
  refit: Orientation,
  fit: Orientation,
  way: Orientation,
  u: Step,
  v: Step,
) {
  require agree(view, refit, fit, way)
  claim (u.oriented(view).oriented(refit) == v.oriented(way)) == (u.oriented(fit) == v)

  then_does_both(fit, way, u)
  undo_restores(way, u.oriented(fit))
  undo_restores(way, v)
}

// Whether every segment reaches the same place by way of its view as by way of the mirror.
spec fn commute(view: Placement, refit: Placement, fit: Placement, way: Orientation) -> Bool {
  every at: Hex {
    every seen: Hex {
      every from: Hex {
        every to: Hex {
          if lands(view, at, seen) and lands(fit, at, from) {
            lands(refit, seen, to) == lands(Placement { orientation: way }, from, to)
          }
        }
      }
    }
  }
}

// If one mark does that, so does every segment.
proof fn mark_commutes(
  view: Placement,
  refit: Placement,
  fit: Placement,
  way: Orientation,
  mark: Hex,
  mark_seen: Hex,
  mark_from: Hex,
  mark_to: Hex,
) {
  require agree(view.orientation, refit.orientation, fit.orientation, way)
  require lands(view, mark, mark_seen), lands(refit, mark_seen, mark_to)
  require lands(fit, mark, mark_from), lands(Placement { orientation: way }, mark_from, mark_to)
  claim commute(view, refit, fit, way)

  prove every at: Hex {
    every seen: Hex {
      every from: Hex {
        every to: Hex {
          if lands(view, at, seen) and lands(fit, at, from) {
            lands(refit, seen, to) == lands(Placement { orientation: way }, from, to)
          }
        }
      }
    }
  } by {
    // Measured from the mark, each of the four placements is just its orientation.
    lands_by_step(view, mark, mark_seen, at, seen)
    lands_by_step(refit, mark_seen, mark_to, seen, to)
    lands_by_step(fit, mark, mark_from, at, from)
    lands_by_step(Placement { orientation: way }, mark_from, mark_to, from, to)
    steps_agree(
      view.orientation,
      refit.orientation,
      fit.orientation,
      way,
      step(mark, at),
      step(mark_from, from),
    )
  }
}

proof fn layouts_turn(
  first: Honeycomb,
  moved: Honeycomb,
  view: Placement,
  mirror: Mirror,
  slide: Placement,
  other: Mirror,
  other_slide: Placement,
) {
  require is_view_of(moved, first, view), is_only_fit(slide, first.marks, mirror.landmarks)
  require is_only_way(slide.orientation, first.marks, mirror.landmarks)
  require mirror.is_laid_out_by(first, slide), other.is_laid_out_by(moved, other_slide)
  claim mirror.turns_into(other, view.orientation)

  prove uses_each_letter_once(first.marks)

  // Both layouts have the same mark at the origin, since it's the first in the alphabet.
  prove commute(view, other_slide, slide, view.orientation)
}

// A map and its view, with the mirrors that they're fitted to.
spec data Pair {
  map: Honeycomb,
  moved: Honeycomb,
  view: Placement,
  mirror: Mirror,
  other: Mirror,
  way: Orientation,
}

spec fn Pair.is_alike(self) -> Bool {
  is_view_of(@moved, @map, @view) and @mirror.turns_into(@other, @way)
}

proof fn views_line_up(pair: Pair, fit: Orientation, refit: Orientation) {
  require pair.is_alike(), agree(pair.view.orientation, refit, fit, pair.way)
  claim lines_up(refit, pair.moved.marks, pair.other.landmarks)
    == lines_up(fit, pair.map.marks, pair.mirror.landmarks)

  prove every a in pair.map.marks {
    every b in pair.map.marks {
      every a_seen in pair.moved.marks {
        every b_seen in pair.moved.marks {
          if a.letter == a_seen.letter
              and b.letter == b_seen.letter
              and lands(pair.view, a.at, a_seen.at)
              and lands(pair.view, b.at, b_seen.at) {
            alignment.are_in_step(refit, a_seen, b_seen, pair.other.landmarks)
              == alignment.are_in_step(fit, a, b, pair.mirror.landmarks)
          }
        }
      }
    }
  } by {
    if pair.mirror.landmarks.get(a.letter) is some(a_from)
        and pair.mirror.landmarks.get(b.letter) is some(b_from)
        and pair.other.landmarks.get(a.letter) is some(a_to)
        and pair.other.landmarks.get(b.letter) is some(b_to) {
      lands_by_step(Placement { orientation: pair.way }, a_from, a_to, b_from, b_to)
      steps_agree(
        pair.view.orientation,
        refit,
        fit,
        pair.way,
        step(a.at, b.at),
        step(a_from, b_from),
      )
    }
  }
}

// The view lines up in just one way too, which is the one that agrees with the map's.
proof fn only_ways_agree(pair: Pair, fit: Orientation, refit: Orientation) {
  require pair.is_alike(), is_only_way(fit, pair.map.marks, pair.mirror.landmarks)
  claim lines_up(refit, pair.moved.marks, pair.other.landmarks)
    == agree(pair.view.orientation, refit, fit, pair.way)

  views_line_up(pair, then(then(pair.view.orientation, refit), undo(pair.way)), refit)
}

proof fn fits_commute(pair: Pair, fit: Placement, refit: Placement) {
  require pair.is_alike(), is_only_way(fit.orientation, pair.map.marks, pair.mirror.landmarks)
  require fits(fit, pair.map.marks, pair.mirror.landmarks)
  require fits(refit, pair.moved.marks, pair.other.landmarks)
  claim commute(pair.view, refit, fit, pair.way)

  only_ways_agree(pair, fit.orientation, refit.orientation)
  only_way_needs_a_mark(fit.orientation, pair.map.marks, pair.mirror.landmarks)
  mark = pair.map.marks[0]
  if pair.moved.marks.first_where(
    each => each.letter == mark.letter and lands(pair.view, mark.at, each.at)
  ) is some(seen)
      and pair.mirror.landmarks.get(mark.letter) is some(from)
      and pair.other.landmarks.get(mark.letter) is some(to) {
    mark_commutes(pair.view, refit, fit, pair.way, mark.at, seen.at, from, to)
  }
}

proof fn only_way_needs_a_mark(way: Orientation, marks: [Mark], landmarks: Landmarks) {
  require is_only_way(way, marks, landmarks)
  claim marks.size > 0

  prove marks.size > 0
    or lines_up(Orientation { ..way, is_flipped: not way.is_flipped }, marks, landmarks)
}

// A flip of the view, or of the mirror, changes whether the map is flipped to fit.
proof fn view_flips_along(pair: Pair, fit: Placement) {
  require pair.is_alike(), is_only_way(fit.orientation, pair.map.marks, pair.mirror.landmarks)
  claim every refit: Placement {
    if pair.other.takes(pair.moved, refit) {
      (refit.orientation.is_flipped != fit.orientation.is_flipped)
        == (pair.view.orientation.is_flipped != pair.way.is_flipped)
    }
  } by {
    only_ways_agree(pair, fit.orientation, refit.orientation)
  }
}

proof fn view_has_no_fault(pair: Pair, earlier: [Honeycomb], fit: Placement, reason: Reason) {
  require pair.is_alike(), pair.mirror.takes(pair.map, fit)
  require is_only_way(fit.orientation, pair.map.marks, pair.mirror.landmarks)
  claim reason is :wrong_face(_) or not reason.is_true_of(pair.moved, earlier, pair.other)

  expected = then(undo(pair.view.orientation), then(fit.orientation, pair.way))
  prove every refit: Orientation {
    lines_up(refit, pair.moved.marks, pair.other.landmarks) == (refit == expected)
  } by {
    only_ways_agree(pair, fit.orientation, refit)
  }

  prove every refit: Placement {
    every segment in pair.moved.segments {
      if fits(refit, pair.moved.marks, pair.other.landmarks) {
        has_place_for(pair.other.conditions, segment.at, refit)
      }
    }
  } by {
    fits_commute(pair, fit, refit)
    prove every source in pair.map.segments {
      every from: Hex {
        if lands(pair.view, source.at, segment.at)
            and lands(fit, source.at, from)
            and pair.mirror.conditions.has(from) {
          has_place_for(pair.other.conditions, segment.at, refit)
        }
      }
    } by {
      prove has_place_for(pair.other.conditions, from, Placement { orientation: pair.way })
    }
  }
}

proof fn view_shows_the_same(
  pair: Pair,
  fit: Placement,
  refit: Placement,
  from: Hex,
  to: Hex,
  condition: Condition,
) {
  require pair.is_alike(), pair.mirror.takes(pair.map, fit)
  require is_only_way(fit.orientation, pair.map.marks, pair.mirror.landmarks)
  require fits(refit, pair.moved.marks, pair.other.landmarks)
  require lands(Placement { orientation: pair.way }, from, to)
  claim shows(pair.moved.segments, refit, to, condition)
    == shows(pair.map.segments, fit, from, condition)

  fits_commute(pair, fit, refit)
  prove every seen in pair.moved.segments {
    every source in pair.map.segments {
      every place: Hex {
        if lands(pair.view, source.at, seen.at) and lands(fit, source.at, place) {
          lands(refit, seen.at, to) == (place == from)
        }
      }
    }
  } by {
    lands_by_step(Placement { orientation: pair.way }, from, to, place, to)
  }
}
