// Where a crew stood makes no difference. A view says where each segment of one map is drawn in
// another, which may list them in any order.

part of mirror

// Whether each of a map's marks is one of the source's, in its place.
pub spec fn has_marks_of(map: Honeycomb, source: Honeycomb, view: Placement) -> Bool {
  every to in map.marks {
    any from in source.marks { to.letter == from.letter and lands(view, from.at, to.at) }
  }
}

// Whether each of a map's segments is one of the source's, whatever its condition.
pub spec fn has_segments_of(map: Honeycomb, source: Honeycomb, view: Placement) -> Bool {
  every to in map.segments {
    any from in source.segments { lands(view, from.at, to.at) }
  }
}

pub spec fn uses_each_letter_once(marks: [Mark]) -> Bool {
  every a in marks {
    every b in marks {
      if a.letter == b.letter { a.at == b.at }
    }
  }
}

// No crew is turned away that draws a part of the first map's mirror, from anywhere, with three
// marks that aren't in a line.
pub proof fn true_maps_are_accepted(maps: List<Honeycomb>, views: [Placement]) {
  require maps.size > 0, views.size == maps.size, uses_each_letter_once(maps[0].marks)
  require every i, map in maps {
    has_segments_of(map, maps[0], views[i])
      and has_marks_of(map, maps[0], views[i])
      and alignment.has_triangle(map.marks)
  }

  claim not (reconcile(maps) fails _)

  if reconcile(maps) fails refusal {
    i = refusal.map_index
    prove every mirror: Mirror {
      every slide: Placement {
        if mirror.is_laid_out_by(maps[0], slide) { not refusal.reason.is_true_of(maps[i], mirror) }
      }
    } by {
      true_map_has_no_fault(maps[i], maps[0], views[i], mirror, slide, refusal.reason)
    }
  }
}
