// Where a crew stood makes no difference. A view says where each segment of one map is drawn in
// another, which may list them in any order.

part of mirror

// Whether each of a map's marks is one of the source's, in its place.
pub spec fn has_marks_of(map: Honeycomb, source: Honeycomb, view: Placement) -> Bool {
  every to in map.marks {
    any from in source.marks { to.letter == from.letter and lands(view, from.at, to.at) }
  }
}

// Whether each of a map's segments is one of the source's, whatever its condition.
pub spec fn has_segments_of(map: Honeycomb, source: Honeycomb, view: Placement) -> Bool {
  every to in map.segments {
    any from in source.segments { lands(view, from.at, to.at) }
  }
}

// No crew is turned away that draws a part of the first map's mirror, from anywhere, with three
// marks that aren't in a line, and states its true face or none. The first map is of `first_face`.
pub proof fn true_maps_are_accepted(maps: List<Honeycomb>, views: [Placement], first_face: Face) {
  require maps.size > 0, views.size == maps.size, uses_each_letter_once(maps[0].marks)
  require every i, map in maps {
    has_segments_of(map, maps[0], views[i])
      and has_marks_of(map, maps[0], views[i])
      and alignment.has_triangle(map.marks)
      and (map.face is none or map.face == first_face.oriented(views[i].orientation))
  }

  claim not (reconcile(maps) fails _)

  if reconcile(maps) fails refusal {
    i = refusal.map_index
    prove every mirror: Mirror {
      every slide: Placement {
        if mirror.is_laid_out_by(maps[0], slide) {
          not refusal.reason.is_true_of(maps[i], maps[..i], mirror)
        }
      }
    } by {
      if refusal.reason is :wrong_face(j) and 0 <= j < i {
        true_map_flips_back(maps[i], maps[0], views[i], mirror, slide)
        true_map_flips_back(maps[j], maps[0], views[j], mirror, slide)
      } else {
        true_map_has_no_fault(maps[i], maps[..i], maps[0], views[i], mirror, slide, refusal.reason)
      }
    }
  }
}

// Whether `moved` is the same map, with the same readings, as it's drawn from another place.
pub spec fn is_view_of(moved: Honeycomb, map: Honeycomb, view: Placement) -> Bool {
  (every from in map.segments {
    any to in moved.segments {
      to.condition == from.condition and lands(view, from.at, to.at)
    }
  })
    and (every to in moved.segments { shows(map.segments, view, to.at, to.condition) })
    and (every from in map.marks {
      any to in moved.marks { to.letter == from.letter and lands(view, from.at, to.at) }
    })
    and has_marks_of(moved, map, view)
    and moved.face == map.face.map(face => face.oriented(view.orientation))
}

// Whether `turned` has the same outline and marks as `mirror`, turned about the origin.
pub spec fn Mirror.turns_into(self, turned: Mirror, way: Orientation) -> Bool {
  turn = Placement { orientation: way }
  (every from, _ in @conditions { has_place_for(turned.conditions, from, turn) })
    and (every to, _ in turned.conditions {
      any from: Hex { @conditions.has(from) and lands(turn, from, to) }
    })
    and (every letter, from in @landmarks {
      turned.landmarks.get(letter) is some(to) and lands(turn, from, to)
    })
    and (every letter, _ in turned.landmarks { @landmarks.has(letter) })
}

// Let every crew draw its map again from somewhere else. The new maps are accepted too, and give
// each segment the same condition. Only the coordinates change, by turning as the first map did.
pub proof fn standpoint_makes_no_difference(
  maps: List<Honeycomb>,
  moved: List<Honeycomb>,
  views: [Placement],
) {
  require maps.size > 0, moved.size == maps.size, views.size == maps.size
  require every i, map in maps { is_view_of(moved[i], map, views[i]) }

  spec turn = Placement { orientation: views[0].orientation }
  claim if reconcile(maps) succeeds { not (reconcile(moved) fails _) }
  claim if reconcile(maps) returns mirror and reconcile(moved) returns other {
    mirror.turns_into(other, turn.orientation) and every from: Hex {
      every to: Hex {
        if lands(turn, from, to) { other.conditions.get(to) == mirror.conditions.get(from) }
      }
    }
  }

  if reconcile(maps) returns mirror {
    if reconcile(moved) fails refusal {
      i = refusal.map_index
      prove every other: Mirror {
        every slide: Placement {
          if other.is_laid_out_by(moved[0], slide) {
            not refusal.reason.is_true_of(moved[i], moved[..i], other)
          }
        }
      } by {
        layouts_turn(maps[0], moved[0], views[0], mirror, mirror.placements[0], other, slide)
        pair = Pair {
          map: maps[i],
          moved: moved[i],
          view: views[i],
          mirror,
          other,
          way: turn.orientation,
        }

        if refusal.reason is :wrong_face(j) and 0 <= j < i {
          view_flips_along(pair, mirror.placements[i])
          view_flips_along(
            Pair { ..pair, map: maps[j], moved: moved[j], view: views[j] },
            mirror.placements[j],
          )
        } else {
          view_has_no_fault(pair, moved[..i], mirror.placements[i], refusal.reason)
        }
      }
    }

    if reconcile(moved) returns other {
      layouts_turn(
        maps[0],
        moved[0],
        views[0],
        mirror,
        mirror.placements[0],
        other,
        other.placements[0],
      )
      prove every from: Hex {
        every to: Hex {
          if lands(turn, from, to) { other.conditions.get(to) == mirror.conditions.get(from) }
        }
      } by {
        prove every i in 0..maps.size {
          shows(moved[i].segments, other.placements[i], to, :dirty)
              == shows(maps[i].segments, mirror.placements[i], from, :dirty)
            and shows(moved[i].segments, other.placements[i], to, :clean)
              == shows(maps[i].segments, mirror.placements[i], from, :clean)
        } by {
          pair = Pair {
            map: maps[i],
            moved: moved[i],
            view: views[i],
            mirror,
            other,
            way: turn.orientation,
          }

          view_shows_the_same(pair, mirror.placements[i], other.placements[i], from, to, :dirty)
          view_shows_the_same(pair, mirror.placements[i], other.placements[i], from, to, :clean)
        }

        prove is_reported(moved, other.placements, to, :dirty)
          == is_reported(maps, mirror.placements, from, :dirty)
        prove is_reported(moved, other.placements, to, :clean)
          == is_reported(maps, mirror.placements, from, :clean)
        prove other.conditions.has(to) == mirror.conditions.has(from)
      }
    }
  }
}
