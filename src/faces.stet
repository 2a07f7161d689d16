// Checks that maps bear out the faces that they state, and proves which slips that exposes.

part of mirror

// Whether two maps that both state a face are mirror images just when those faces differ.
pub spec fn bear_out_faces(a: Honeycomb, a_fit: Placement, b: Honeycomb, b_fit: Placement) -> Bool {
  a.face is none
    or b.face is none
    or (a.face != b.face) == (a_fit.orientation.is_flipped != b_fit.orientation.is_flipped)
}

// Whether that's so for each pair of the maps that were merged.
pub spec fn faces_agree(maps: [Honeycomb], placements: [Placement]) -> Bool {
  placements.size <= maps.size and every i in 0..placements.size {
    every j in 0..placements.size {
      bear_out_faces(maps[i], placements[i], maps[j], placements[j])
    }
  }
}

// Whether two maps both have their places on the mirror, and contradict their faces there.
pub spec fn Mirror.finds_faces_at_odds(self, a: Honeycomb, b: Honeycomb) -> Bool {
  any a_fit: Placement {
    any b_fit: Placement {
      @takes(a, a_fit) and @takes(b, b_fit) and not bear_out_faces(a, a_fit, b, b_fit)
    }
  }
}

fn find_first_with_face(maps: [Honeycomb]) -> Int? { maps.find_where(map => map.face is not none) }

// Holds the map that was placed last against the first to state a face, and returns that one's
// index if they contradict each other.
fn contradicted_map(maps: [Honeycomb], placements: [Placement], first_with_face: Int?) -> Int? {
  last = placements.size - 1
  face = try maps[last].face
  first = try first_with_face
  are_mirror_images =
    placements[last].orientation.is_flipped != placements[first].orientation.is_flipped
  if are_mirror_images == (face != maps[first].face) { none } else { first }
}

// Returns the face that the first of the merged maps shows, if any of them states its own.
pub fn Mirror.face(self, maps: [Honeycomb]) -> Face? {
  require maps.size == @placements.size
  claim (result is none) == every map in maps { map.face is none }

  // It's the face of each map that lies as the first does, and of none that had to be flipped.
  claim if faces_agree(maps, @placements) {
    every i, map in maps {
      map.face is none or (result != map.face) == @placements[i].orientation.is_flipped
    }
  }

  for i, map in maps {
    if map.face is some(face) { return face.oriented(@placements[i].orientation) }
  }

  none
}

// Let crews add faces to maps that had none. That lets in no maps that were refused, keeps out none
// that bear the faces out, and changes nothing that's merged.
pub proof fn true_faces_change_nothing(maps: List<Honeycomb>, stated: List<Honeycomb>) {
  require maps.size > 0, stated.size == maps.size
  require every i, map in maps {
    map == stated[i] or map == Honeycomb { ..stated[i], face: none }
  }

  claim if reconcile(stated) succeeds { not (reconcile(maps) fails _) }
  claim if reconcile(maps) returns mirror and faces_agree(stated, mirror.placements) {
    not (reconcile(stated) fails _)
  }

  claim if reconcile(maps) returns mirror and reconcile(stated) returns other { other == mirror }

  only_faces_can_refuse(maps, stated)
  only_faces_can_refuse(stated, maps)
  if reconcile(maps) returns mirror and reconcile(stated) returns other {
    map_has_one_layout(maps[0], mirror, mirror.placements[0], other, other.placements[0])
    prove every i in 0..maps.size { other.placements[i] == mirror.placements[i] } by {
      same_fit(maps[i], mirror, mirror.placements[i], stated[i], other)
    }

    prove every at: Hex { other.conditions.get(at) == mirror.conditions.get(at) }
  }
}

// Whether `written` has the right marks, but for one that's on another segment.
pub spec fn misplaces_one(written: [Mark], right: [Mark]) -> Bool {
  any a in right {
    (any wrong in written { wrong.letter == a.letter and wrong.at != a.at })
      and every mark in right { mark == a or written.has(mark) }
  }
}

// Whether `written` has the right marks, but for two that have changed places.
pub spec fn swaps_two(written: [Mark], right: [Mark]) -> Bool {
  any a in right {
    any b in right {
      a.at != b.at
        and written.has(Mark { ..a, at: b.at })
        and written.has(Mark { ..b, at: a.at })
        and every mark in right { mark == a or mark == b or written.has(mark) }
    }
  }
}

// A crew should have drawn `right`, which has three of the first map's marks that aren't in a line.
// If both maps state their true faces, then neither slip gives a plan, whatever the other maps say.
pub proof fn slip_in_marks_is_refused(
  maps: List<Honeycomb>,
  later: Int,
  right: Honeycomb,
  view: Placement,
) {
  require 0 < later < maps.size
  require has_marks_of(right, maps[0], view), alignment.has_triangle(right.marks)
  require maps[0].face is some(face) and maps[later].face == face.oriented(view.orientation)
  require misplaces_one(maps[later].marks, right.marks) or swaps_two(maps[later].marks, right.marks)
  claim not (reconcile(maps) succeeds)

  if reconcile(maps) returns mirror {
    true_map_lines_up(right, maps[0], view, mirror, mirror.placements[0])
    slip_reverses_flip(
      maps[later].marks,
      mirror.placements[later].orientation,
      right.marks,
      undo(view.orientation),
      mirror.landmarks,
    )
  }
}
