// What it means for maps to bear out the faces that they state, and which slips that exposes.

part of mirror

// Whether two maps that both state a face are mirror images just when those faces differ.
pub spec fn bear_out_faces(a: Honeycomb, a_fit: Placement, b: Honeycomb, b_fit: Placement) -> Bool {
  a.face is none
    or b.face is none
    or (a.face != b.face) == (a_fit.orientation.is_flipped != b_fit.orientation.is_flipped)
}

// Whether that's so for each pair of the maps that were merged.
pub spec fn faces_agree(maps: [Honeycomb], placements: [Placement]) -> Bool {
  placements.size <= maps.size and every i in 0..placements.size {
    every j in 0..placements.size {
      bear_out_faces(maps[i], placements[i], maps[j], placements[j])
    }
  }
}

// Whether `written` has the right marks, but for one that's on another segment.
pub spec fn misplaces_one(written: [Mark], right: [Mark]) -> Bool {
  any a in right {
    (any wrong in written { wrong.letter == a.letter and wrong.at != a.at })
      and every mark in right { mark == a or written.has(mark) }
  }
}

// Whether `written` has the right marks, but for two that have changed places.
pub spec fn swaps_two(written: [Mark], right: [Mark]) -> Bool {
  any a in right {
    any b in right {
      a.at != b.at
        and written.has(Mark { ..a, at: b.at })
        and written.has(Mark { ..b, at: a.at })
        and every mark in right { mark == a or mark == b or written.has(mark) }
    }
  }
}

// A crew should have drawn `right`, which has three of the first map's marks that aren't in a line.
// If both maps state their true faces, then neither slip gives a plan, whatever the other maps say.
pub proof fn slip_in_marks_is_refused(
  maps: List<Honeycomb>,
  later: Int,
  right: Honeycomb,
  view: Placement,
) {
  require 0 < later < maps.size
  require has_marks_of(right, maps[0], view), alignment.has_triangle(right.marks)
  require maps[0].face is some(face) and maps[later].face == face.oriented(view.orientation)
  require misplaces_one(maps[later].marks, right.marks) or swaps_two(maps[later].marks, right.marks)
  claim not (reconcile(maps) succeeds)

  if reconcile(maps) returns mirror {
    true_map_lines_up(right, maps[0], view, mirror, mirror.placements[0])
    slip_reverses_flip(
      maps[later].marks,
      mirror.placements[later].orientation,
      right.marks,
      undo(view.orientation),
      mirror.landmarks,
    )
  }
}
