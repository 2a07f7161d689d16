// Merges maps into one account of the mirror.

import ./alignment { Landmarks, Misfit, is_only_fit, lands }
import ./batches { has_no_neighbors, is_safe_plan, times_removed }
import ./hex { Hex, Placement }
import ./honeycomb { Condition, Honeycomb, Mark, Segment }

// The common coordinates run as the first map is drawn, from the mark that's first in the alphabet.
pub data Mirror {
  landmarks: Landmarks,
  conditions: Map<Hex, Condition>,
  placements: List<Placement>,  // How each map lies on the mirror.
}

// The Hex is in the coordinates of the map that was refused.
pub type Reason = misfit(Misfit) | off_mirror(Hex)

pub data Refusal { map_index: Int, reason: Reason }

pub spec fn shows(
  segments: [Segment],
  placement: Placement,
  at: Hex,
  condition: Condition,
) -> Bool {
  any segment in segments {
    segment.condition == condition and lands(placement, segment.at, at)
  }
}

// Whether one of the maps that were merged shows this condition at this place.
pub spec fn is_reported(
  maps: [Honeycomb],
  placements: [Placement],
  at: Hex,
  condition: Condition,
) -> Bool {
  any i in 0..placements.size {
    i < maps.size and shows(maps[i].segments, placements[i], at, condition)
  }
}

// Returns the mirror that the first map lays out, with nothing seen yet.
fn layout(first: Honeycomb) -> Mirror {
  claim result.placements.is_empty()
  claim every _, condition in result.conditions { condition == :unseen }

  anchor = first.marks.min_by(mark => mark.letter)?.at else hex.origin
  centered = first.moved(Placement { shift: hex.origin.minus(anchor) })
  var conditions = Map<Hex, Condition>()
  for segment in centered.segments { conditions[segment.at] = :unseen }

  landmarks = Map.of(centered.marks, mark => (mark.letter, mark.at))
  Mirror { landmarks, conditions, placements: [] }
}

// Returns the first segment that lands off the mirror, if any does, and stops there.
fn record(edit conditions: Map<Hex, Condition>, segments: [Segment], placement: Placement) -> Hex? {
  claim if result is none {
    every at: Hex {
      (conditions.get(at) == :dirty)
        == ((old conditions).get(at) == :dirty or shows(segments, placement, at, :dirty))
    }
  }

  claim if result is none {
    every at: Hex {
      (conditions.get(at) == :clean)
        == (conditions.get(at) != :dirty
          and ((old conditions).get(at) == :clean or shows(segments, placement, at, :clean)))
    }
  }

  for segment in segments {
    edit condition = conditions.get(placement.apply(segment.at)) else return segment.at
    if Int(segment.condition) > Int(condition) { condition = segment.condition }
  }

  none
}

pub fn reconcile(maps: [Honeycomb]) -> Mirror {
  require maps.size > 0
  claim if succeeds {
    result.placements.size == maps.size and every i, map in maps {
      is_only_fit(result.placements[i], map.marks, result.landmarks)
    }
  }

  claim if succeeds {
    every at: Hex {
      (result.conditions.get(at) == :dirty) == is_reported(maps, result.placements, at, :dirty)
    }
  }

  // Nobody is told that a segment is clean unless a crew saw it so, and no crew saw it dirty.
  claim if succeeds {
    every at: Hex {
      (result.conditions.get(at) == :clean)
        == (is_reported(maps, result.placements, at, :clean)
          and not is_reported(maps, result.placements, at, :dirty))
    }
  }

  var mirror = layout(maps[0])
  for map_index, map in maps {
    placement = alignment.align(map.marks, mirror.landmarks) catch misfit {
      fail Refusal { map_index, reason: :misfit(misfit) }
    }

    if record(edit mirror.conditions, map.segments, placement) is some(at) {
      fail Refusal { map_index, reason: :off_mirror(at) }
    }

    mirror.placements.push(placement)
  }

  mirror
}

pub fn Mirror.honeycomb(self) -> Honeycomb {
  Honeycomb {
    segments: @conditions.map((at, condition) => Segment { at, condition }),
    marks: @landmarks.map((letter, at) => Mark { letter, at }),
  }
}

pub fn Mirror.places_that_are(self, wanted: Condition) -> Set<Hex> {
  claim every at: Hex { result.has(at) == (@conditions.get(at) == wanted) }

  var places = Set<Hex>()
  for at, condition in @conditions {
    if condition == wanted { places.add(at) }
  }

  places
}

pub fn Mirror.cleaning_batches(self) -> List<Set<Hex>> {
  claim every at: Hex {
    times_removed(result, at) == if @conditions.get(at) == :dirty { 1 } else { 0 }
  }

  claim every batch in result { has_no_neighbors(batch) }
  claim result.size <= 3
  claim every other: List<Set<Hex>> {
    if is_safe_plan(other, @places_that_are(:dirty)) { result.size <= other.size }
  }

  batches.plan(@places_that_are(:dirty))
}

// Returns the segments that one of the merged maps shows as clean, though another shows them dirty.
pub fn Mirror.overruled(self, map: Honeycomb, placement: Placement) -> Set<Hex> {
  segments = map.moved(placement).segments.filter(segment => {
    segment.condition == :clean and @conditions[segment.at] == :dirty
  })

  Set.of(segments.map(segment => segment.at))
}
