// The crew's log of the segments that were cleaned since the maps were made.

import ./drawing
import ./hex { Hex }
import ./honeycomb { Condition }

pub type Problem = not_an_entry | no_segment(Text) | not_due(Hex)

pub data Fault { line: Int, problem: Problem }

Fault is Shown {
  fn text(self) -> Text {
    match @problem {
      :not_an_entry => "line {@line}: expected entries as the report prints them, such as (-1,2)"
      :no_segment(entry) => "line {@line}: the mirror has no segment at {entry}"
      :not_due(at) => "line {@line}: {at} is not due for cleaning"
    }
  }
}

// Whether this is a whole number as a report would print it, however large.
fn is_coordinate(text: [u8]) -> Bool {
  digits = text.strip_prefix("-") else text
  text == "0" or (digits.size > 0 and digits[0] != '0' and digits.all(digit => digit.is_digit()))
}

// Returns the q and the r of "(q,r)", or none if the word isn't an entry.
fn coordinates_in(word: [u8]) -> ([u8], [u8])? {
  inside = try word.strip_prefix("(")?.strip_suffix(")")
  (q, some(r)) = inside.cut(',') else return none
  if is_coordinate(q) and is_coordinate(r) { (q, r) } else { none }
}

// Returns none if a number is too large for an Int, and so for any mirror.
fn place_at(q: [u8], r: [u8]) -> Hex? { Hex { q: try q.to_int(), r: try r.to_int() } }

fn read_entry(word: [u8], conditions: Map<Hex, Condition>) -> Hex {
  (q, r) = coordinates_in(word) else fail Problem.not_an_entry
  if place_at(q, r) is some(at) and conditions.get(at) is some(condition) {
    if condition != :dirty { fail Problem.not_due(at) }
    return at
  }

  fail Problem.no_segment(word.utf8_lossy())
}

// Returns the logged segments, each of which has to be dirty in `conditions`.
pub fn parse(text: [u8], conditions: Map<Hex, Condition>) -> Set<Hex> {
  var cleaned = Set<Hex>(), line = 0
  for whole_line in drawing.without_byte_order_mark(text).split('\n') {
    line += 1
    for word in drawing.without_comment(whole_line, line).words() {
      at = read_entry(word, conditions) catch problem { fail Fault { line, problem } }
      cleaned.add(at)
    }
  }

  cleaned
}
