// Lemmas for standpoints.stet.

part of mirror

// Returns the orientation that takes this one back. A flip takes itself back.
spec fn undo(way: Orientation) -> Orientation {
  if way.is_flipped { way } else { Orientation { turns: (6 - way.turns) % 6 } }
}

proof fn undo_restores(way: Orientation, u: Step) { claim u.oriented(way).oriented(undo(way)) == u }

// Once one segment has landed, the orientation alone says where any other does.
proof fn lands_by_step(placement: Placement, a: Hex, a_to: Hex, b: Hex, b_to: Hex) {
  require lands(placement, a, a_to)
  claim lands(placement, b, b_to)
    == (step(a, b).oriented(placement.orientation) == step(a_to, b_to))
}

proof fn fit_lines_up(placement: Placement, marks: [Mark], landmarks: Landmarks) {
  require fits(placement, marks, landmarks)
  claim lines_up(placement.orientation, marks, landmarks)
}

proof fn true_map_lines_up(
  map: Honeycomb,
  first: Honeycomb,
  view: Placement,
  mirror: Mirror,
  slide: Placement,
) {
  require mirror.is_laid_out_by(first, slide), uses_each_letter_once(first.marks)
  require has_marks_of(map, first, view)
  claim lines_up(undo(view.orientation), map.marks, mirror.landmarks)
}

proof fn true_map_has_no_fault(
  map: Honeycomb,
  first: Honeycomb,
  view: Placement,
  mirror: Mirror,
  slide: Placement,
  reason: Reason,
) {
  require mirror.is_laid_out_by(first, slide), uses_each_letter_once(first.marks)
  require has_segments_of(map, first, view), has_marks_of(map, first, view)
  require alignment.has_triangle(map.marks)
  claim not reason.is_true_of(map, mirror)

  true_map_lines_up(map, first, view, mirror, slide)
  alignment.three_marks_are_enough(map.marks, mirror.landmarks)
  prove every fit: Placement {
    every segment in map.segments {
      if fits(fit, map.marks, mirror.landmarks) {
        has_place_for(mirror.conditions, segment.at, fit)
      }
    }
  } by {
    fit_lines_up(fit, map.marks, mirror.landmarks)
    prove fit.orientation == undo(view.orientation)
    prove fits(slide, first.marks, mirror.landmarks)
    mark = map.marks[0]
    if first.marks.first_where(each => each.letter == mark.letter) is some(known)
        and mirror.landmarks.get(mark.letter) is some(landmark)
        and first.segments.first_where(each => lands(view, each.at, segment.at)) is some(source) {
      prove every to: Hex {
        if lands(slide, source.at, to) { lands(fit, segment.at, to) }
      } by {
        lands_by_step(view, known.at, mark.at, source.at, segment.at)
        lands_by_step(slide, known.at, landmark, source.at, to)
        lands_by_step(fit, mark.at, landmark, segment.at, to)
        undo_restores(view.orientation, step(known.at, source.at))
      }
    }
  }
}
