fn marks_at(places: [(Int, Int)]) -> List<Mark> {
  var marks = List<Mark>()
  for i, (q, r) in places {
    marks.push(Mark { letter: Char(u8(65 + i)), at: Hex { q, r } })
  }

  marks
}

fn landmarks_at(places: [(Int, Int)]) -> Landmarks {
  Map.of(marks_at(places), mark => (mark.letter, mark.at))
}

test "three marks that aren't in a line undo any placement" {
  placement = Placement { orientation: each(hex.orientations), shift: Hex { q: 7, r: -3 } }
  marks = marks_at([(0, 0), (1, 0), (0, 1)])
  landmarks = Map.of(marks, mark => (mark.letter, placement.apply(mark.at)))
  expect align(marks, landmarks) == placement
}

test "no marks, one mark, or marks along an axis of symmetry are ambiguous" {
  landmarks = landmarks_at([(0, 0), (1, 0), (3, 0), (0, 2)])
  expect align([], landmarks) fails :ambiguous
  expect align(marks_at([(5, 5)]), landmarks) fails :ambiguous
  expect align(marks_at([(0, 0), (1, 0)]), landmarks) fails :ambiguous
  expect align(marks_at([(0, 0), (0, 1), (0, 3)]), landmarks) fails :ambiguous

  // This axis runs along the edges between segments.
  expect align(marks_at([(0, 0), (1, 1)]), landmarks_at([(0, 0), (1, 1)])) fails :ambiguous
}

test "two marks off every axis of symmetry are enough" {
  landmarks = landmarks_at([(0, 0), (2, 1)])
  expect align(marks_at([(0, 0), (2, 1)]), landmarks) == Placement {}
  expect align(marks_at([(0, 0), (-3, 1)]), landmarks)
    == Placement { orientation: Orientation { is_flipped: true } }
}

test "marks that aren't the mirror's are refused" {
  landmarks = landmarks_at([(0, 0), (1, 0), (0, 1)])
  expect align(marks_at([(0, 0), (1, 0), (0, 2)]), landmarks) fails :mismatch
  expect align(marks_at([(0, 0), (1, 0), (0, 1), (1, 1)]), landmarks) fails :unknown_mark('D')
}
