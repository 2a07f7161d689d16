import random
import ./drawing

fn batch_count(text: Str) -> Int {
  segments = drawing.parse(text).map.segments
  plan(Set.of(segments.map(segment => segment.at))).size
}

expect plan(Set()).is_empty()

test "segments that don't touch go in one batch, whatever their colors" {
  expect batch_count("*       *       *") == 1
}

test "a row or an even ring takes two batches" {
  expect batch_count("*   *   *   *") == 2
  expect batch_count("  *   *\n*       *\n  *   *") == 2
}

test "a triangle or an odd ring takes three batches" {
  expect batch_count("*   *\n  *") == 3
  expect batch_count("  *   *   *\n*           *\n  *       *\n    *   *") == 3
}

fn touch(a: Hex, b: Hex) -> Bool {
  max(max((a.q - b.q).abs(), (a.r - b.r).abs()), (a.q + a.r - b.q - b.r).abs()) == 1
}

// Tries every way to share the segments among this many batches.
fn can_share(due: [Hex], count: Int) -> Bool {
  for choice in 0..count.pow(due.size) {
    numbers = List.filled_by(due.size, i => choice / count.pow(i) % count)
    var is_safe = true
    for i, a in due {
      for j in 0..i {
        if numbers[i] == numbers[j] and touch(a, due[j]) { is_safe = false }
      }
    }

    if is_safe { return true }
  }

  false
}

test "no plan has fewer batches, for any part of a patch of nine" {
  for subset in 1..512 {
    var due = List<Hex>()
    for i in 0..9 {
      if (subset >> i) % 2 == 1 { due.push(Hex { q: i % 3 - 1, r: i / 3 - 1 }) }
    }

    count = plan(Set.of(due)).size
    expect can_share(due, count) and not can_share(due, count - 1)
  }
}

// A shape, and the fewest batches that it takes.
table Shape | rows: Str                                 | batches: Int {
  single    | "*"                                       | 1
  pair      | "*   *"                                   | 2
  fork      | "  *\n    *   *\n  *"                     | 2
  even_ring | "  *   *\n*       *\n  *   *"             | 2
  wide_ring | "  *   *   *\n*           *\n  *   *   *" | 2
  triangle  | "*   *\n  *"                              | 3
  odd_ring  | "  *   *   *\n*           *\n  *       *\n    *   *" | 3
}

type Patch { shape: Shape, orientation: hex.Orientation, shift: Shift }
type Shift = Int where 0 <= it <= 2

fn places_in(shape: Shape) -> List<Hex> {
  drawing.parse(shape.rows).map.segments.map(segment => segment.at)
}

// The shift changes a patch's colors, and the seed where each patch is first reached.
test "separate patches take as many batches as the hardest of them" (
  patches: List<Patch>,
  seed: u64,
) {
  var due = List<Hex>(), rng = random.new(seed)
  for i, patch in patches {
    shift = Hex { q: i * 20 + patch.shift, r: 0 }
    placement = hex.Placement { orientation: patch.orientation, shift }
    due.append(places_in(patch.shape).map(at => placement.apply(at)))
  }

  rng.shuffle(edit due)
  expect plan(Set.of(due)).size == (patches.map(patch => patch.shape.batches).max() else 0)
}
