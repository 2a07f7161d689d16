// Lemmas for faces.stet.

part of mirror

// Among orientations that agree about the flip, one step is enough to settle the turn.
proof fn one_step_settles(one: Orientation, other: Orientation, u: Step) {
  claim if one.is_flipped == other.is_flipped and u.oriented(one) == u.oriented(other) {
    one == other or u == Step { q: 0, r: 0 }
  }
}

// Only a half turn swaps two steps.
proof fn swapped_steps_are_opposite(one: Orientation, other: Orientation, u: Step, v: Step) {
  require one.is_flipped == other.is_flipped
  claim if u.oriented(one) == v.oriented(other) and v.oriented(one) == u.oriented(other) {
    u == v or u == Step { q: -v.q, r: -v.r }
  }
}

// Marks that have a slip can only line up as the mirror image of the right ones.
proof fn slip_reverses_flip(
  written: [Mark],
  way: Orientation,
  right: [Mark],
  right_way: Orientation,
  landmarks: Landmarks,
) {
  require lines_up(way, written, landmarks), lines_up(right_way, right, landmarks)
  require alignment.has_triangle(right), misplaces_one(written, right) or swaps_two(written, right)
  claim way.is_flipped != right_way.is_flipped

  if way.is_flipped == right_way.is_flipped {
    // Two marks that are in their places settle the turn, and so where all the others belong.
    prove every a in right {
      every b in right {
        if written.has(a) and written.has(b) and a.at != b.at { way == right_way }
      }
    } by {
      one_step_settles(way, right_way, step(a.at, b.at))
    }

    prove not misplaces_one(written, right)

    // A mark that's in its place has to be halfway between two that were swapped.
    prove every a in right {
      every b in right {
        every c in right {
          if a.at != b.at
              and written.has(Mark { ..a, at: b.at })
              and written.has(Mark { ..b, at: a.at })
              and written.has(c) {
            step(a.at, c.at) == step(c.at, b.at)
          }
        }
      }
    } by {
      swapped_steps_are_opposite(way, right_way, step(c.at, a.at), step(c.at, b.at))
    }

    prove not swaps_two(written, right)
  }
}

// Whether two mirrors have the same outline and marks, whatever was seen of them.
spec fn Mirror.is_laid_out_like(self, other: Mirror) -> Bool {
  @landmarks == other.landmarks
    and every at: Hex { @conditions.has(at) == other.conditions.has(at) }
}

proof fn map_has_one_layout(
  first: Honeycomb,
  mirror: Mirror,
  slide: Placement,
  other: Mirror,
  other_slide: Placement,
) {
  require mirror.is_laid_out_by(first, slide), other.is_laid_out_by(first, other_slide)
  require is_only_fit(slide, first.marks, mirror.landmarks)
  require is_only_way(slide.orientation, first.marks, mirror.landmarks)
  claim mirror.is_laid_out_like(other)
}

proof fn same_fit(map: Honeycomb, mirror: Mirror, fit: Placement, twin: Honeycomb, other: Mirror) {
  require mirror.is_laid_out_like(other), twin.segments == map.segments, twin.marks == map.marks
  require mirror.takes(map, fit), is_only_way(fit.orientation, map.marks, mirror.landmarks)
  claim other.takes(twin, fit) and is_only_way(fit.orientation, twin.marks, other.landmarks)

  prove every placement: Placement {
    fits(placement, twin.marks, other.landmarks) == fits(placement, map.marks, mirror.landmarks)
  }
}

// Whether the maps differ in nothing but their faces.
spec fn are_drawn_alike(maps: [Honeycomb], others: [Honeycomb]) -> Bool {
  others.size == maps.size and every i, map in maps {
    map.segments == others[i].segments and map.marks == others[i].marks
  }
}

// Maps that are drawn like accepted ones can only be refused for their faces.
proof fn only_faces_can_refuse(maps: List<Honeycomb>, others: List<Honeycomb>) {
  require maps.size > 0, are_drawn_alike(maps, others)
  claim if reconcile(maps) returns mirror and faces_agree(others, mirror.placements) {
    not (reconcile(others) fails _)
  }

  if reconcile(maps) returns mirror
      and faces_agree(others, mirror.placements)
      and reconcile(others) fails refusal {
    i = refusal.map_index
    prove every other: Mirror {
      every slide: Placement {
        if other.is_laid_out_by(others[0], slide) {
          not refusal.reason.is_true_of(others[i], others[..i], other)
        }
      }
    } by {
      map_has_one_layout(maps[0], mirror, mirror.placements[0], other, slide)
      same_fit(maps[i], mirror, mirror.placements[i], others[i], other)
      if refusal.reason is :wrong_face(j) and 0 <= j < i {
        same_fit(maps[j], mirror, mirror.placements[j], others[j], other)
      }
    }
  }
}
