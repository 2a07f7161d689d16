// Merges maps into one account of the mirror.

part faces, standpoints, proofs/faces, proofs/mirror, proofs/standpoints

import ./alignment { Landmarks, Misfit, fits, is_only_fit, is_only_way, lands, lines_up }
import ./hex { Hex, Orientation, Placement, Step, step }
import ./honeycomb { Condition, Face, Honeycomb, Mark, Segment, uses_each_letter_once }

// The common coordinates run as the first map is drawn, from the mark that's first in the alphabet.
pub data Mirror {
  landmarks: Landmarks,
  conditions: Map<Hex, Condition>,
  placements: List<Placement>,  // How each map lies on the mirror.
}

pub type Reason =
  | misfit(Misfit)
  | off_mirror(Hex)  // In the coordinates of the map that was refused.
  | wrong_face(Int)  // The index of the map that it was held against.

pub data Refusal { map_index: Int, reason: Reason }

pub spec fn shows(
  segments: [Segment],
  placement: Placement,
  at: Hex,
  condition: Condition,
) -> Bool {
  any segment in segments {
    segment.condition == condition and lands(placement, segment.at, at)
  }
}

// Whether one of the maps that were merged shows this condition at this place.
pub spec fn is_reported(
  maps: [Honeycomb],
  placements: [Placement],
  at: Hex,
  condition: Condition,
) -> Bool {
  any i in 0..placements.size {
    i < maps.size and shows(maps[i].segments, placements[i], at, condition)
  }
}

// Whether a placement only slides a map, and so that its first mark in the alphabet is the origin.
pub spec fn centers(slide: Placement, marks: [Mark]) -> Bool {
  slide.orientation == Orientation {}
    and (marks.is_empty() or any mark in marks {
      lands(slide, mark.at, hex.origin) and every other in marks { mark.letter <= other.letter }
    })
}

// Whether the mirror has the first map's segments and marks, and no others.
pub spec fn Mirror.is_laid_out_by(self, first: Honeycomb, slide: Placement) -> Bool {
  centers(slide, first.marks)
    and (every segment in first.segments { has_place_for(@conditions, segment.at, slide) })
    and (every at, _ in @conditions {
      any segment in first.segments { lands(slide, segment.at, at) }
    })
    and (every mark in first.marks { @landmarks.has(mark.letter) })
    and (every letter, at in @landmarks {
      any mark in first.marks { mark.letter == letter and lands(slide, mark.at, at) }
    })
}

pub spec fn has_place_for(
  conditions: Map<Hex, Condition>,
  from: Hex,
  placement: Placement,
) -> Bool {
  any to: Hex { conditions.has(to) and lands(placement, from, to) }
}

// Whether the marks fit in just one way, which puts every segment on one of the mirror's.
pub spec fn Mirror.takes(self, map: Honeycomb, placement: Placement) -> Bool {
  is_only_fit(placement, map.marks, @landmarks)
    and every segment in map.segments { has_place_for(@conditions, segment.at, placement) }
}

// Whether each map has its place on the mirror, and no two contradict their faces there.
pub spec fn Mirror.takes_all(self, maps: [Honeycomb]) -> Bool {
  (every map in maps {
    any placement: Placement { @takes(map, placement) }
  })
    and every a in maps {
      every b in maps { not @finds_faces_at_odds(a, b) }
    }
}

pub spec fn Reason.is_true_of(self, map: Honeycomb, earlier: [Honeycomb], mirror: Mirror) -> Bool {
  match self {
    :misfit(misfit) => misfit.is_true_of(map.marks, mirror.landmarks)
    :off_mirror(at) => {
      (any segment in map.segments { segment.at == at }) and any placement: Placement {
        is_only_fit(placement, map.marks, mirror.landmarks)
          and not has_place_for(mirror.conditions, at, placement)
      }
    }
    :wrong_face(other) => {
      0 <= other < earlier.size
        and (every i in 0..other { earlier[i].face is none })
        and mirror.finds_faces_at_odds(earlier[other], map)
    }
  }
}

fn centering(marks: [Mark]) -> Placement {
  claim centers(result, marks)

  anchor = marks.min_by(mark => mark.letter)?.at else hex.origin
  Placement { shift: hex.origin.minus(anchor) }
}

// Returns the mirror that the first map lays out, with nothing seen yet.
fn layout(first: Honeycomb) -> Mirror {
  claim result.is_laid_out_by(first, centering(first.marks))
  claim result.placements.is_empty()
  claim every _, condition in result.conditions { condition == :unseen }

  centered = first.moved(centering(first.marks))
  var conditions = Map<Hex, Condition>()
  for segment in centered.segments { conditions[segment.at] = :unseen }

  landmarks = Map.of(centered.marks, mark => (mark.letter, mark.at))
  Mirror { landmarks, conditions, placements: [] }
}

// Returns the first segment that lands off the mirror, if any does, and stops there.
fn record(edit conditions: Map<Hex, Condition>, segments: [Segment], placement: Placement) -> Hex? {
  claim every at: Hex { conditions.has(at) == (old conditions).has(at) }
  claim if result is none {
    every segment in segments { has_place_for(conditions, segment.at, placement) }
  }

  claim if result is some(at) {
    not has_place_for(conditions, at, placement) and any segment in segments { segment.at == at }
  }

  claim if result is none {
    every at: Hex {
      (conditions.get(at) == :dirty)
        == ((old conditions).get(at) == :dirty or shows(segments, placement, at, :dirty))
    }
  }

  claim if result is none {
    every at: Hex {
      (conditions.get(at) == :clean)
        == (conditions.get(at) != :dirty
          and ((old conditions).get(at) == :clean or shows(segments, placement, at, :clean)))
    }
  }

  for segment in segments {
    edit condition = conditions.get(placement.apply(segment.at)) else return segment.at
    if Int(segment.condition) > Int(condition) { condition = segment.condition }
  }

  none
}

pub fn reconcile(maps: [Honeycomb]) -> Mirror {
  require maps.size > 0

  // Each map fits in just one way, and none of its readings is dropped for want of a place.
  claim if succeeds {
    result.placements.size == maps.size
      and every i, map in maps { result.takes(map, result.placements[i]) }
  }

  // `takes` only rules out other placements, whose shifts have to fit in an Int. This rules out
  // other orientations, however far the map would have to slide. The proofs about faces and
  // standpoints need that to rule out an ambiguous refusal, which is stated without any shift.
  claim if succeeds {
    every i, map in maps {
      is_only_way(result.placements[i].orientation, map.marks, result.landmarks)
    }
  }

  claim if succeeds {
    every at: Hex {
      (result.conditions.get(at) == :dirty) == is_reported(maps, result.placements, at, :dirty)
    }
  }

  // Nobody is told that a segment is clean unless a crew saw it so, and no crew saw it dirty.
  claim if succeeds {
    every at: Hex {
      (result.conditions.get(at) == :clean)
        == (is_reported(maps, result.placements, at, :clean)
          and not is_reported(maps, result.placements, at, :dirty))
    }
  }

  // The first map alone decides the mirror's outline, its marks and the coordinates.
  claim if succeeds { result.is_laid_out_by(maps[0], result.placements[0]) }

  // No two maps contradict the faces that they state.
  claim if succeeds { faces_agree(maps, result.placements) }

  // Maps that belong on the first one's mirror are never refused.
  claim succeeds == layout(maps[0]).takes_all(maps)

  // A refusal names a fault that the map really has.
  claim if fails refusal {
    0 <= refusal.map_index < maps.size and any mirror: Mirror {
      any slide: Placement {
        mirror.is_laid_out_by(maps[0], slide)
          and refusal.reason.is_true_of(maps[refusal.map_index], maps[..refusal.map_index], mirror)
      }
    }
  }

  // The maps before it have none.
  claim if fails refusal {
    0 <= refusal.map_index < maps.size and layout(maps[0]).takes_all(maps[..refusal.map_index])
  }

  first_with_face = find_first_with_face(maps)
  var mirror = layout(maps[0])
  spec empty = mirror
  spec slide = centering(maps[0].marks)
  prove empty.is_laid_out_by(maps[0], slide)
  for map_index, map in maps {
    invariant mirror.placements.size == map_index

    // Readings never change the outline, so a map that fits this mirror fits the empty one.
    invariant every at: Hex { mirror.conditions.has(at) == empty.conditions.has(at) }
    invariant every i in 0..map_index { empty.takes(maps[i], mirror.placements[i]) }

    // Maps that agree with the first to state a face agree with each other.
    invariant faces_agree(maps, mirror.placements)

    proof merged_maps_are_taken(empty, maps, mirror.placements)

    placement = alignment.align(map.marks, mirror.landmarks) catch misfit {
      fail Refusal { map_index, reason: :misfit(misfit) }
    }

    if record(edit mirror.conditions, map.segments, placement) is some(at) {
      proof fault_is_real(maps, map_index, :off_mirror(at), empty, slide)
      fail Refusal { map_index, reason: :off_mirror(at) }
    }

    mirror.placements.push(placement)
    if contradicted_map(maps, mirror.placements, first_with_face) is some(other) {
      prove empty.takes(map, placement)
      prove empty.takes(maps[other], mirror.placements[other])
      prove empty.finds_faces_at_odds(maps[other], map)
      fail Refusal { map_index, reason: :wrong_face(other) }
    }
  }

  proof first_map_only_slides(maps[0], empty, slide, mirror.placements[0])
  mirror
}

pub fn Mirror.honeycomb(self) -> Honeycomb {
  claim result.segments.size == @conditions.size and result.marks.size == @landmarks.size
  claim every at, condition in @conditions { result.segments.has(Segment { at, condition }) }
  claim every segment in result.segments { @conditions.get(segment.at) == segment.condition }
  claim every letter, at in @landmarks { result.marks.has(Mark { letter, at }) }
  claim every mark in result.marks { @landmarks.get(mark.letter) == mark.at }

  Honeycomb {
    segments: @conditions.map((at, condition) => Segment { at, condition }),
    marks: @landmarks.map((letter, at) => Mark { letter, at }),
  }
}

pub fn Mirror.places_that_are(self, wanted: Condition) -> Set<Hex> {
  claim every at: Hex { result.has(at) == (@conditions.get(at) == wanted) }

  var places = Set<Hex>()
  for at, condition in @conditions {
    if condition == wanted { places.add(at) }
  }

  places
}
