// A map of some or all of the mirror's segments.

import ./hex { Hex, Orientation, Placement }

// Where maps disagree, a later case here outranks an earlier one.
pub table Condition | symbol: u8 {
  unseen            | '?'
  clean             | '.'
  dirty             | '*'
}

pub data Segment { at: Hex, condition: Condition }

// A reference mark, which lets a crew tell one segment from the rest.
pub data Mark { letter: Char, at: Hex }

pub spec fn uses_each_letter_once(marks: [Mark]) -> Bool {
  every a in marks {
    every b in marks {
      if a.letter == b.letter { a.at == b.at }
    }
  }
}

// The face of the mirror that a crew was looking at.
pub type Face = front | rear

// A map that's flipped shows the mirror as from the other face.
pub fn Face.oriented(self, orientation: Orientation) -> Face {
  if not orientation.is_flipped { return self }
  if self == :front { :rear } else { :front }
}

// A map needn't state its face.
pub data Honeycomb { segments: List<Segment> = [], marks: List<Mark> = [], face: Face? = none }

pub fn Honeycomb.moved(self, placement: Placement) -> Honeycomb {
  Honeycomb {
    segments: @segments.map(segment => Segment { ..segment, at: placement.apply(segment.at) }),
    marks: @marks.map(mark => Mark { ..mark, at: placement.apply(mark.at) }),
    face: @face.map(face => face.oriented(placement.orientation)),
  }
}

pub fn Honeycomb.oriented(self, orientation: Orientation) -> Honeycomb {
  @moved(Placement { orientation })
}

pub proof fn six_turns_restore(map: Honeycomb) {
  spec turn = Orientation { turns: 1 }
  claim map
      .oriented(turn)
      .oriented(turn)
      .oriented(turn)
      .oriented(turn)
      .oriented(turn)
      .oriented(turn)
    == map
}

// A flip followed by any number of turns is a flip about one of the honeycomb's six axes.
pub proof fn two_flips_restore(map: Honeycomb, flip: Orientation) {
  require flip.is_flipped
  claim map.oriented(flip).oriented(flip) == map
}
