const sample = Honeycomb {
  segments: [
    Segment { at: Hex { q: 1, r: 0 }, condition: :dirty },
    Segment { at: Hex { q: 2, r: 1 }, condition: :clean },
  ],
  marks: [Mark { letter: 'A', at: Hex { q: 2, r: 1 } }],
  face: :front,
}

test "a move flips, then turns, then slides, and takes the marks along" {
  orientation = Orientation { is_flipped: true, turns: 1 }
  expect sample.moved(Placement { orientation, shift: Hex { q: 10, r: 0 } }) == Honeycomb {
    segments: [
      Segment { at: Hex { q: 10, r: -1 }, condition: :dirty },
      Segment { at: Hex { q: 9, r: -2 }, condition: :clean },
    ],
    marks: [Mark { letter: 'A', at: Hex { q: 9, r: -2 } }],
    face: :rear,
  }
}

test "it takes all six turns to restore a map" {
  var map = copy sample
  for turns in 1..=6 {
    map = map.oriented(Orientation { turns: 1 })
    expect (map == sample) == (turns == 6)
  }
}

test "it takes both flips to restore a map" {
  flip = Orientation { is_flipped: true, turns: each(0..6) }
  expect sample.oriented(flip) != sample
  expect sample.oriented(flip).oriented(flip) == sample
}
