// Works out how a map lies on the mirror, from its reference marks alone.

import ./hex { Hex, Orientation, Placement }
import ./honeycomb { Mark }

// Where each mark really is.
pub type Landmarks = Map<Char, Hex>

pub type Misfit = unknown_mark(Char) | mismatch | ambiguous

Misfit is Shown {
  fn text(self) -> Text {
    match self {
      :unknown_mark(letter) => "mark {letter} isn't on the first map"
      :mismatch => "no turn or flip lines its marks up with the first map's"
      :ambiguous => "its marks leave the orientation ambiguous; show three that aren't in a line"
    }
  }
}

// Whether a placement takes `from` to `to`, in arithmetic that can't overflow.
pub spec fn lands(placement: Placement, from: Hex, to: Hex) -> Bool {
  q = if placement.orientation.is_flipped { -from.q - from.r } else { from.q }
  r = from.r
  s = -q - r
  offset = (to.q - placement.shift.q, to.r - placement.shift.r)
  match placement.orientation.turns {
    0 => offset == (q, r)
    1 => offset == (-r, -s)
    2 => offset == (s, q)
    3 => offset == (-q, -r)
    4 => offset == (r, s)
    5 => offset == (-s, -q)
  }
}

// Whether a placement puts every mark where it really is.
pub spec fn fits(placement: Placement, marks: [Mark], landmarks: Landmarks) -> Bool {
  every mark in marks {
    landmarks.get(mark.letter) is some(actual) and lands(placement, mark.at, actual)
  }
}

pub spec fn is_only_fit(placement: Placement, marks: [Mark], landmarks: Landmarks) -> Bool {
  fits(placement, marks, landmarks) and every other: Placement {
    if fits(other, marks, landmarks) { other == placement }
  }
}

// Returns the placement with this orientation that fits, if there is one. The first mark decides
// the shift, and the rest have to agree.
fn fit_with(orientation: Orientation, marks: [Mark], landmarks: Landmarks) -> Placement? {
  require marks.size > 0
  claim if result is some(found) {
    found.orientation == orientation and fits(found, marks, landmarks)
  }

  claim every other: Placement {
    if other.orientation == orientation and fits(other, marks, landmarks) { result == other }
  }

  anchor = try landmarks.get(marks[0].letter)
  placement = Placement { orientation, shift: anchor.minus(orientation.apply(marks[0].at)) }
  for mark in marks {
    if landmarks.get(mark.letter) != placement.apply(mark.at) { return none }
  }

  placement
}

pub fn align(marks: [Mark], landmarks: Landmarks) -> Placement {
  claim if succeeds { is_only_fit(result, marks, landmarks) }
  claim if fails {
    every placement: Placement { not is_only_fit(placement, marks, landmarks) }
  }

  for mark in marks {
    if not landmarks.has(mark.letter) { fail Misfit.unknown_mark(mark.letter) }
  }

  if marks.is_empty() {
    // With no marks, every placement fits. Two of them are enough to show that none is the only
    // one.
    prove fits(Placement {}, marks, landmarks)
    prove fits(Placement { orientation: Orientation { turns: 1 } }, marks, landmarks)
    fail Misfit.ambiguous
  }

  var found: Placement? = none
  for orientation in hex.orientations {
    placement = fit_with(orientation, marks, landmarks) else continue
    if found is not none { fail Misfit.ambiguous }
    found = placement
  }

  found else fail Misfit.mismatch
}
