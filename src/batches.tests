import ./drawing

fn batch_count(text: Str) -> Int {
  segments = drawing.parse(text).map.segments
  plan(Set.of(segments.map(segment => segment.at))).size
}

expect plan(Set()).is_empty()

test "segments that don't touch go in one batch, whatever their colors" {
  expect batch_count("*       *       *") == 1
}

test "a row or an even ring takes two batches" {
  expect batch_count("*   *   *   *") == 2
  expect batch_count("  *   *\n*       *\n  *   *") == 2
}

test "a triangle or an odd ring takes three batches" {
  expect batch_count("*   *\n  *") == 3
  expect batch_count("  *   *   *\n*           *\n  *       *\n    *   *") == 3
}

fn touch(a: Hex, b: Hex) -> Bool {
  max(max((a.q - b.q).abs(), (a.r - b.r).abs()), (a.q + a.r - b.q - b.r).abs()) == 1
}

// Tries every way to share the segments among this many batches.
fn can_share(due: [Hex], count: Int) -> Bool {
  for choice in 0..count.pow(due.size) {
    numbers = List.filled_by(due.size, i => choice / count.pow(i) % count)
    var is_safe = true
    for i, a in due {
      for j in 0..i {
        if numbers[i] == numbers[j] and touch(a, due[j]) { is_safe = false }
      }
    }

    if is_safe { return true }
  }

  false
}

test "no plan has fewer batches, for any part of a patch of nine" {
  for subset in 1..512 {
    var due = List<Hex>()
    for i in 0..9 {
      if (subset >> i) % 2 == 1 { due.push(Hex { q: i % 3 - 1, r: i / 3 - 1 }) }
    }

    count = plan(Set.of(due)).size
    expect can_share(due, count) and not can_share(due, count - 1)
  }
}
