type Small = Int where -50 <= it <= 50

test "a turn moves each neighbor of the origin to the next one clockwise" {
  around = origin.neighbors()
  for i, at in around { expect at.turned() == around[(i + 1) % 6] }
}

test "a flip swaps left and right, and keeps the row" {
  expect Hex { q: 1, r: 0 }.flipped() == Hex { q: -1, r: 0 }
  expect Hex { q: 0, r: 1 }.flipped() == Hex { q: -1, r: 1 }
}

test "an orientation is a flip and then single turns" (
  orientation: Orientation,
  q: Small,
  r: Small,
) {
  at = Hex { q, r }
  var expected = if orientation.is_flipped { at.flipped() } else { at }
  for _ in 0..orientation.turns { expected = expected.turned() }
  expect orientation.apply(at) == expected
}

expect "{Hex { q: -2, r: 3 }}" == "(-2,3)"
