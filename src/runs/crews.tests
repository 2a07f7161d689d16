// Whole runs against a model that shares no code with the program. The model's segments are points
// on a plane, one unit apart, which it turns by trigonometry.

import math { pi }
import server/scenarios { run_command, write_file }
import ./helpers { with_files }

table Reading | symbol: Str {
  not_seen    | "?"
  clean       | "."
  dirty       | "*"
}

type Side = Int where 0 <= it <= 5
type Crew { is_underneath: Bool, side: Side, readings: [Reading; 18] }

// x runs to the right and y runs down. The name is the coordinates that the report should use.
type Spot { x: F64, y: F64, name: Text, mark: Text }

fn row_height() -> F64 { F64(3).sqrt() / 2.0 }

// Two rings around an open hub, in reading order. A is just above the hub, to its left.
fn spots() -> List<Spot> {
  var all = List<Spot>()
  for r in -1..=3 {
    for q in -2..=2 {
      if not (-1 <= q + r <= 3) or (q, r) == (0, 1) { continue }
      mark = match (q, r) {
        (0, 0) => "A"
        (2, 0) => "B"
        (0, 3) => "C"
        else => ""
      }

      all.push(Spot { x: F64(q) + F64(r) / 2.0, y: F64(r) * row_height(), name: "({q},{r})", mark })
    }
  }

  all
}

fn nearest(x: F64) -> Int {
  x.round().to_int() else panic("the model's numbers are small")
}

// Returns the map that a crew would write.
fn written(symbols: [Text], is_underneath: Bool, side: Int) -> Text {
  angle = F64(side) * pi / 3.0
  var cells = List<(Int, Int, Text)>()
  for i, spot in spots() {
    x = if is_underneath { -spot.x } else { spot.x }
    row = nearest((x * angle.sin() + spot.y * angle.cos()) / row_height())
    column = nearest((x * angle.cos() - spot.y * angle.sin()) * 4.0)
    cells.push((row, column, symbols[i] + spot.mark))
  }

  left = cells.map(cell => cell.1).min() else panic("there are spots")
  var text = ""
  for row in -3..=3 {
    var line = ""
    for (_, column, cell) in cells.filter(each => each.0 == row).sorted() {
      line = line.pad_end(column - left) + cell
    }

    if not line.is_empty() { text.add("{line}\n") }
  }

  text
}

fn symbols_of(crew: Crew) -> List<Text> { crew.readings.map(reading => "{reading.symbol}") }

fn worst(crews: [Crew], i: Int) -> Text {
  if crews.any(crew => crew.readings[i] == :dirty) { return "*" }
  if crews.any(crew => crew.readings[i] == :clean) { "." } else { "?" }
}

// Returns the names that the report lists under each batch.
fn batches_in(report: Str) -> List<List<Text>> {
  var batches = List<List<Text>>()
  for line in report.lines() {
    if line.starts_with("Batch ") {
      batches.push([])
    } else if batches.size > 0 {
      for word in line.words() { batches[batches.size - 1].push(word) }
    }
  }

  batches
}

fn expect_safe(batches: [List<Text>], symbols: [Text]) {
  all = spots()
  expect batches.sum(batch => batch.size) == symbols.count(symbol => symbol == "*")
  for i, spot in all {
    expect batches.count(batch => batch.has(spot.name)) == if symbols[i] == "*" { 1 } else { 0 }
    for other in all[..i] {
      touches = (spot.x - other.x).powi(2) + (spot.y - other.y).powi(2) < 1.5
      expect not (touches and batches.any(batch => batch.has(spot.name) and batch.has(other.name)))
    }
  }
}

test "crews on any side get the model's honeycomb, and the same safe batches" (crews: [Crew; 3])
    with scenarios {
  with_files([], () => {
    write_file("layout", written(List.filled(18, "?"), false, 0))
    for i, crew in crews { write_file("{i}", written(symbols_of(crew), false, 0)) }
    from_front = run_command("layout 0 1 2")

    for i, crew in crews {
      write_file("{i}", written(symbols_of(crew), crew.is_underneath, crew.side))
    }

    result = run_command("layout 0 1 2")
    expect result.exit_code == 0
    expect result.stdout.cut_text("Honeycomb").1 == from_front.stdout.cut_text("Honeycomb").1

    symbols = List.filled_by(18, i => worst(crews, i))
    expect result.stdout.contains("not seen (?)\n\n{written(symbols, false, 0)}\n")
    expect_safe(batches_in(result.stdout), symbols)

    // A first map from any side gives that side's view of the same honeycomb.
    expect run_command("0 1 2").stdout
      .contains("not seen (?)\n\n{written(symbols, crews[0].is_underneath, crews[0].side)}\n")
  })
}
