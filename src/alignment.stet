// Works out how a map lies on the mirror, from its reference marks alone.

import ./hex { Hex, Orientation, Placement, are_in_line, step }
import ./honeycomb { Mark }

// Where each mark really is.
pub type Landmarks = Map<Char, Hex>

pub type Misfit = unknown_mark(Char) | mismatch | ambiguous

Misfit is Shown {
  fn text(self) -> Text {
    match self {
      :unknown_mark(letter) => "mark {letter} isn't on the first map"
      :mismatch => "no turn or flip lines its marks up with the first map's"
      :ambiguous => "its marks leave the orientation ambiguous; show three that aren't in a line"
    }
  }
}

// Whether a placement takes `from` to `to`, in arithmetic that can't overflow.
pub spec fn lands(placement: Placement, from: Hex, to: Hex) -> Bool {
  step(hex.origin, from).oriented(placement.orientation) == step(placement.shift, to)
}

// Whether a placement puts every mark where it really is.
pub spec fn fits(placement: Placement, marks: [Mark], landmarks: Landmarks) -> Bool {
  every mark in marks {
    landmarks.get(mark.letter) is some(actual) and lands(placement, mark.at, actual)
  }
}

pub spec fn is_only_fit(placement: Placement, marks: [Mark], landmarks: Landmarks) -> Bool {
  fits(placement, marks, landmarks) and every other: Placement {
    if fits(other, marks, landmarks) { other == placement }
  }
}

pub spec fn are_in_step(orientation: Orientation, a: Mark, b: Mark, landmarks: Landmarks) -> Bool {
  landmarks.get(a.letter) is some(from)
    and landmarks.get(b.letter) is some(to)
    and step(a.at, b.at).oriented(orientation) == step(from, to)
}

// Whether a map that's held this way has each of its marks at the right step from each other one.
// This is `fits` with the slide left out.
pub spec fn lines_up(orientation: Orientation, marks: [Mark], landmarks: Landmarks) -> Bool {
  every a in marks {
    every b in marks { are_in_step(orientation, a, b, landmarks) }
  }
}

pub spec fn is_only_way(orientation: Orientation, marks: [Mark], landmarks: Landmarks) -> Bool {
  lines_up(orientation, marks, landmarks) and every other: Orientation {
    if lines_up(other, marks, landmarks) { other == orientation }
  }
}

// Whether a complaint about these marks is true.
pub spec fn Misfit.is_true_of(self, marks: [Mark], landmarks: Landmarks) -> Bool {
  match self {
    :unknown_mark(letter) => {
      not landmarks.has(letter) and any mark in marks { mark.letter == letter }
    }
    :mismatch => every way: Orientation { not lines_up(way, marks, landmarks) }
    :ambiguous => any one: Orientation {
      any other: Orientation {
        one != other and lines_up(one, marks, landmarks) and lines_up(other, marks, landmarks)
      }
    }
  }
}

pub spec fn has_triangle(marks: [Mark]) -> Bool {
  any a in marks {
    any b in marks {
      any c in marks { not are_in_line(a.at, b.at, c.at) }
    }
  }
}

// The refusal of ambiguous marks tells the crew this.
pub proof fn three_marks_are_enough(marks: [Mark], landmarks: Landmarks) {
  require has_triangle(marks)
  claim not Misfit.ambiguous.is_true_of(marks, landmarks)

  prove every one: Orientation {
    every other: Orientation {
      every a in marks {
        every b in marks {
          every c in marks {
            if lines_up(one, marks, landmarks) and lines_up(other, marks, landmarks) {
              one == other or are_in_line(a.at, b.at, c.at)
            }
          }
        }
      }
    }
  } by {
    two_steps_settle(one, other, step(a.at, b.at), step(a.at, c.at))
  }
}

proof fn two_steps_settle(one: Orientation, other: Orientation, u: hex.Step, v: hex.Step) {
  claim if u.oriented(one) == u.oriented(other) and v.oriented(one) == v.oriented(other) {
    one == other or u.q * v.r == u.r * v.q
  }
}

// Returns the placement with this orientation that fits, if there is one. The first mark decides
// the shift, and the rest have to agree.
fn fit_with(orientation: Orientation, marks: [Mark], landmarks: Landmarks) -> Placement? {
  require marks.size > 0
  claim if result is some(found) {
    found.orientation == orientation and fits(found, marks, landmarks)
  }

  claim every other: Placement {
    if other.orientation == orientation and fits(other, marks, landmarks) { result == other }
  }

  claim (result is not none) == lines_up(orientation, marks, landmarks)

  anchor = try landmarks.get(marks[0].letter)
  placement = Placement { orientation, shift: anchor.minus(orientation.apply(marks[0].at)) }
  for mark in marks {
    if landmarks.get(mark.letter) != placement.apply(mark.at) { return none }
  }

  placement
}

pub fn align(marks: [Mark], landmarks: Landmarks) -> Placement {
  claim if succeeds { is_only_fit(result, marks, landmarks) }
  claim if fails {
    every placement: Placement { not is_only_fit(placement, marks, landmarks) }
  }

  claim if succeeds { is_only_way(result.orientation, marks, landmarks) }
  claim if fails misfit { misfit.is_true_of(marks, landmarks) }

  for mark in marks {
    if not landmarks.has(mark.letter) { fail Misfit.unknown_mark(mark.letter) }
  }

  if marks.is_empty() {
    // With no marks, every placement fits. Two of them are enough to show that none is the only
    // one.
    prove fits(Placement {}, marks, landmarks)
    prove fits(Placement { orientation: Orientation { turns: 1 } }, marks, landmarks)
    fail Misfit.ambiguous
  }

  var found: Placement? = none
  for orientation in hex.orientations {
    placement = fit_with(orientation, marks, landmarks) else continue
    if found is not none { fail Misfit.ambiguous }
    found = placement
  }

  found else fail Misfit.mismatch
}
