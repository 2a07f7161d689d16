// Hexagonal coordinates, and the ways to turn and flip them.

// The position of a segment. As a map is drawn, q counts steps to the right, and r counts steps
// down and to the right.
pub data Hex { q: Int, r: Int }

pub const origin = Hex { q: 0, r: 0 }

Hex is Shown {
  fn text(self) -> Text { "({@q},{@r})" }
}

pub fn Hex.plus(self, other: Hex) -> Hex { Hex { q: @q + other.q, r: @r + other.r } }

pub fn Hex.minus(self, other: Hex) -> Hex { Hex { q: @q - other.q, r: @r - other.r } }

// Turns sixty degrees clockwise about the origin.
pub fn Hex.turned(self) -> Hex { Hex { q: -@r, r: @q + @r } }

// Swaps left and right about the origin.
pub fn Hex.flipped(self) -> Hex { Hex { q: -@q - @r, r: @r } }

// Two segments share an edge if their centers are one segment's width apart. This is the law of
// cosines, for axes at sixty degrees.
pub spec fn are_neighbors(a: Hex, b: Hex) -> Bool {
  across = a.q - b.q
  down = a.r - b.r
  across * across + across * down + down * down == 1
}

pub fn Hex.neighbors(self) -> [Hex; 6] {
  claim every other: Hex { result.has(other) == are_neighbors(self, other) }

  [
    Hex { q: @q + 1, r: @r },
    Hex { q: @q, r: @r + 1 },
    Hex { q: @q - 1, r: @r + 1 },
    Hex { q: @q - 1, r: @r },
    Hex { q: @q, r: @r - 1 },
    Hex { q: @q + 1, r: @r - 1 },
  ]
}

pub type Turns = Int where 0 <= it <= 5

// One of the twelve ways to hold a honeycomb: flip it or not, and then turn it.
pub data Orientation { is_flipped: Bool = false, turns: Turns = 0 }

pub const orientations: List<Orientation> =
  List.filled_by(12, i => Orientation { is_flipped: i >= 6, turns: i % 6 })

pub fn Orientation.apply(self, at: Hex) -> Hex {
  start = if @is_flipped { at.flipped() } else { at }
  match @turns {
    0 => start
    1 => start.turned()
    2 => start.turned().turned()
    3 => origin.minus(start)
    4 => origin.minus(start.turned())
    5 => origin.minus(start.turned().turned())
  }
}

pub proof fn orientation_keeps_neighbors(orientation: Orientation, a: Hex, b: Hex) {
  claim are_neighbors(orientation.apply(a), orientation.apply(b)) == are_neighbors(a, b)
}

// The way from one segment to another. Only claims use it, so its numbers have no limit.
pub spec data Step { q: Int, r: Int }

pub spec fn step(from: Hex, to: Hex) -> Step { Step { q: to.q - from.q, r: to.r - from.r } }

// A turn passes the three cube coordinates along by one place, and negates them.
pub spec fn Step.oriented(self, orientation: Orientation) -> Step {
  r = @r
  q = if orientation.is_flipped { -@q - r } else { @q }
  s = -q - r
  match orientation.turns {
    0 => Step { q, r }
    1 => Step { q: -r, r: -s }
    2 => Step { q: s, r: q }
    3 => Step { q: -q, r: -r }
    4 => Step { q: r, r: s }
    5 => Step { q: -s, r: -q }
  }
}

pub spec fn are_in_line(a: Hex, b: Hex, c: Hex) -> Bool {
  step(a, b).q * step(a, c).r == step(a, b).r * step(a, c).q
}

// A way to lay one map over another: orient it about the origin, and then slide it.
pub data Placement { orientation: Orientation = Orientation {}, shift: Hex = origin }

pub fn Placement.apply(self, at: Hex) -> Hex { @orientation.apply(at).plus(@shift) }
