import random
import ./map_reader

fn batch_count(text: Str) -> Int {
  segments = map_reader.parse(text).map.segments
  plan_fewest(Set.of(segments.map(segment => segment.at))).size
}

expect plan_fewest(Set()).is_empty()

test "segments that don't touch go in one batch, whatever their colors" {
  expect batch_count("*       *       *") == 1
}

test "a row or an even ring takes two batches" {
  expect batch_count("*   *   *   *") == 2
  expect batch_count("  *   *\n*       *\n  *   *") == 2
}

test "a triangle or an odd ring takes three batches" {
  expect batch_count("*   *\n  *") == 3
  expect batch_count("  *   *   *\n*           *\n  *       *\n    *   *") == 3
}

fn touch(a: Hex, b: Hex) -> Bool {
  max(max((a.q - b.q).abs(), (a.r - b.r).abs()), (a.q + a.r - b.q - b.r).abs()) == 1
}

// Tries every way to share the segments among this many batches.
fn can_share(due: [Hex], count: Int) -> Bool {
  for choice in 0..count.pow(due.size) {
    numbers = List.filled_by(due.size, i => choice / count.pow(i) % count)
    var is_safe = true
    for i, a in due {
      for j in 0..i {
        if numbers[i] == numbers[j] and touch(a, due[j]) { is_safe = false }
      }
    }

    if is_safe { return true }
  }

  false
}

test "no plan has fewer batches, for any part of a patch of nine" {
  for subset in 1..512 {
    var due = List<Hex>()
    for i in 0..9 {
      if (subset >> i) % 2 == 1 { due.push(Hex { q: i % 3 - 1, r: i / 3 - 1 }) }
    }

    count = plan_fewest(Set.of(due)).size
    expect can_share(due, count) and not can_share(due, count - 1)
  }
}

// A shape, and the fewest batches that it takes.
table Shape | rows: Str                                 | batches: Int {
  single    | "*"                                       | 1
  pair      | "*   *"                                   | 2
  fork      | "  *\n    *   *\n  *"                     | 2
  even_ring | "  *   *\n*       *\n  *   *"             | 2
  wide_ring | "  *   *   *\n*           *\n  *   *   *" | 2
  triangle  | "*   *\n  *"                              | 3
  odd_ring  | "  *   *   *\n*           *\n  *       *\n    *   *" | 3
}

type Patch { shape: Shape, orientation: hex.Orientation, shift: Shift }
type Shift = Int where 0 <= it <= 2

fn places_in(shape: Shape) -> List<Hex> {
  map_reader.parse(shape.rows).map.segments.map(segment => segment.at)
}

// The shift changes a patch's colors, and the seed where each patch is first reached.
test "separate patches take as many batches as the hardest of them" (
  patches: List<Patch>,
  seed: u64,
) {
  var due = List<Hex>(), rng = random.new(seed)
  for i, patch in patches {
    shift = Hex { q: i * 20 + patch.shift, r: 0 }
    placement = hex.Placement { orientation: patch.orientation, shift }
    due.append(places_in(patch.shape).map(at => placement.apply(at)))
  }

  rng.shuffle(edit due)
  expect plan_fewest(Set.of(due)).size == (patches.map(patch => patch.shape.batches).max() else 0)
}

fn listed_in_turn(text: Str, spares: Spares?, urgent: [Str] = []) -> Text {
  due = Set.of(map_reader.parse(text).map.segments.map(segment => segment.at))
  batches = plan_in_turn(due, spares, due.filter(at => urgent.has("{at}")))
  batches.map(batch => batch.keys().map(at => "{at}").join(" ")).join(" | ")
}

expect plan_in_turn(Set(), 1, Set()).is_empty()

test "with spares, segments take turns by color, then by row, then from the left" {
  expect listed_in_turn("  *   *   *   *\n*   *   *", 1)
    == "(0,0) | (3,0) | (1,1) | (1,0) | (-1,1) | (2,0) | (0,1)"
}

test "a segment goes back to an earlier batch that still has room" {
  expect listed_in_turn("*   *   *", 2) == "(0,0) (2,0) | (1,0)"
}

test "however many spares there are, the order decides, and not the fewest batches" {
  spares: Spares? = each(2, 4, Int.max_value(), none)
  expect listed_in_turn("*   *   *   *", spares) == "(0,0) (3,0) | (1,0) | (2,0)"
}

test "urgent segments start the first batch, and others may join them" {
  expect listed_in_turn("*   *   *   *", 2, ["(2,0)"]) == "(2,0) (0,0) | (3,0) (1,0)"
}

test "urgent neighbors aren't taken out together" {
  expect listed_in_turn("*   *   *   *", 4, ["(1,0)", "(2,0)"]) == "(1,0) (3,0) | (2,0) (0,0)"
}

test "urgent segments that outnumber the spares fill the first batches" {
  expect listed_in_turn("*       *       *       *       *", 2, ["(2,0)", "(4,0)", "(8,0)"])
    == "(4,0) (2,0) | (8,0) (0,0) | (6,0)"
}

type FewSpares = Int where 1 <= it <= 30

fn any_due(edit rng: random.Rng) -> Set<Hex> {
  var places = List.filled_by(81, i => Hex { q: i % 9 - 4, r: i / 9 - 4 })
  rng.shuffle(edit places)
  Set.of(places[..rng.below(82)])
}

test "a plan with spares is safe, and at most two batches longer than any other" (
  spares: FewSpares,
  seed: u64,
) {
  var rng = random.new(seed)
  due = any_due(edit rng)
  batches = plan_in_turn(due, spares, Set())
  expect batches.flat_map(batch => batch.keys()).size == due.size
  expect due.all(at => batches.any(batch => batch.has(at)))
  expect batches.all(batch => batch.all(a => not batch.any(b => touch(a, b))))
  expect batches.all(batch => 1 <= batch.size <= spares)
  expect batches.size <= due.size.ceil_div(spares) + 2
}

test "cleaning any of the batches leaves the others as they were" (spares: FewSpares, seed: u64) {
  var rng = random.new(seed), left = List<Set<Hex>>()
  urgent = if each(false, true) { any_due(edit rng) } else { Set<Hex>() }
  for batch in plan_in_turn(any_due(edit rng), spares, urgent) {
    if rng.chance(0.6) { left.push(batch) }
  }

  expect plan_in_turn(Set.of(left.flat_map(batch => batch.keys())), spares, urgent) == left
}

test "urgent segments get the batches that they'd get if nothing else were due" (
  spares: FewSpares,
  seed: u64,
) {
  var rng = random.new(seed)
  due = any_due(edit rng)
  urgent = any_due(edit rng)
  urgent_parts = plan_in_turn(due, spares, urgent).map(batch => batch.intersection(urgent))
  alone = plan_in_turn(due.intersection(urgent), spares, Set())
  expect urgent_parts[..alone.size] == alone
}
