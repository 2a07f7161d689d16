import ./honeycomb { Condition, Mark, Segment }
import ./map_reader { parse }

test "a map is drawn as it was written" {
  text = each("  .A  *\n?       *B\n  .\n", ".\n-\n-\n  *Z\n", "*\n")
  expect draw(parse(text).map) == text
}

type Near = Int where -4 <= it <= 4

test "what's drawn reads back as the same map" (cells: List<(Near, Near, Condition, Bool)>) {
  var map = Honeycomb {}
  for (q, r, condition, is_marked) in cells {
    at = Hex { q, r }
    if map.segments.any(other => other.at == at) { continue }
    map.segments.push(Segment { at, condition })
    if is_marked and map.marks.size < 26 {
      map.marks.push(Mark { letter: Char(u8(65 + map.marks.size)), at })
    }
  }

  first = map.segments.min_by(each => (each.at.r, each.at.q)) else return
  found = parse(draw(map)).map.moved(hex.Placement { shift: first.at })
  expect found.segments == map.segments.sorted_by(each => (each.at.r, each.at.q))
  expect found.marks.sorted_by(mark => mark.letter) == map.marks
}
