// The crew's log of the segments that were cleaned since the maps were made.

import ./drawing { rows_of }
import ./hex { Hex }
import ./honeycomb { Condition }

pub type Problem = not_an_entry | no_segment(Text) | not_due(Hex)

pub data Fault { line: Int, problem: Problem }

Fault is Shown {
  fn text(self) -> Text {
    match @problem {
      :not_an_entry => "line {@line}: expected entries as the report prints them, such as (-1,2)"
      :no_segment(entry) => "line {@line}: the mirror has no segment at {entry}"
      :not_due(at) => "line {@line}: {at} is not due for cleaning"
    }
  }
}

// Whether a word is "(q,r)", with this place's two numbers.
pub spec fn names(word: [u8], at: Hex) -> Bool {
  word.find(',') is some(comma)
    and 0 < comma < word.size - 1
    and word[0] == '('
    and parsed_int(word[1..comma]) == at.q
    and parsed_int(word[comma + 1..word.size - 1]) == at.r
    and word[word.size - 1] == ')'
}

pub spec fn lists(row: [u8], at: Hex) -> Bool {
  any word in row.word_list() { names(word, at) }
}

pub spec fn is_row_read(row: [u8], cleaned: Set<Hex>) -> Bool {
  every word in row.word_list() {
    any at in cleaned { names(word, at) }
  }
}

// Whether this is a whole number as a report would print it, however large.
fn is_coordinate(text: [u8]) -> Bool {
  digits = text.strip_prefix("-") else text
  text == "0" or (digits.size > 0 and digits[0] != '0' and digits.all(digit => digit.is_digit()))
}

// Returns the q and the r of "(q,r)", or none if the word isn't an entry.
fn coordinates_in(word: [u8]) -> ([u8], [u8])? {
  inside = try word.strip_prefix("(")?.strip_suffix(")")
  (q, some(r)) = inside.cut(',') else return none
  if is_coordinate(q) and is_coordinate(r) { (q, r) } else { none }
}

// Returns none if a number is too large for an Int, and so for any mirror.
fn place_at(q: [u8], r: [u8]) -> Hex? { Hex { q: try q.to_int(), r: try r.to_int() } }

fn read_entry(word: [u8], conditions: Map<Hex, Condition>) -> Hex {
  claim if succeeds { names(word, result) and conditions.get(result) == :dirty }

  (q, r) = coordinates_in(word) else fail Problem.not_an_entry
  if place_at(q, r) is some(at) and conditions.get(at) is some(condition) {
    if condition != :dirty { fail Problem.not_due(at) }
    return at
  }

  fail Problem.no_segment(word.utf8_lossy())
}

fn add_entries(edit cleaned: Set<Hex>, row: [u8], conditions: Map<Hex, Condition>) {
  claim if succeeds { is_row_read(row, cleaned) }
  claim every at in old cleaned { cleaned.has(at) }
  claim every at in cleaned {
    (old cleaned).has(at) or (conditions.get(at) == :dirty and lists(row, at))
  }

  for word in row.words() { cleaned.add(read_entry(word, conditions)) }
}

// Returns the logged segments, each of which has to be dirty in `conditions`.
pub fn parse(text: [u8], conditions: Map<Hex, Condition>) -> Set<Hex> {
  // No segment goes uncleaned for an entry that nobody wrote, or that's in a comment.
  claim if succeeds {
    every at in result {
      conditions.get(at) == :dirty and any row in rows_of(text) { lists(row, at) }
    }
  }

  // No word is passed over.
  claim if succeeds {
    every row in rows_of(text) { is_row_read(row, result) }
  }

  var cleaned = Set<Hex>(), line = 0
  spec lines = drawing.without_byte_order_mark(text).parts('\n')
  for whole_line in drawing.without_byte_order_mark(text).split('\n') {
    invariant line >= 0 and line + _rest.remaining().size == lines.size
    invariant every i in 0..line { is_row_read(rows_of(text)[i], cleaned) }

    line += 1
    row = drawing.without_comment(whole_line, line)
    prove row == rows_of(text)[line - 1]
    add_entries(edit cleaned, row, conditions) catch problem { fail Fault { line, problem } }
  }

  cleaned
}
