// Reads files of entries such as (-1,2). A log has the segments that were cleaned since the maps
// were made, and an urgent list has those that can't wait.

import ./hex { Hex }
import ./honeycomb { Condition }
import ./text_lines { BadComment, rows_of, without_byte_order_mark, without_comment }

pub type Kind = log | urgent_list

// A log or an urgent list that was accepted, and the segments that its entries name.
pub data EntryFile { name: Text, places: Set<Hex> }

pub type Problem = not_an_entry | no_segment(Text) | not_due(Hex)

Problem is Shown {
  fn text(self) -> Text {
    match self {
      :not_an_entry => "expected entries as the report prints them, such as (-1,2)"
      :no_segment(entry) => "the mirror has no segment at {entry}"
      :not_due(at) => "{at} is not due for cleaning"
    }
  }
}

pub type Fault = bad_comment(BadComment) | bad_entry(line: Int, Problem)

Fault is Shown {
  fn text(self) -> Text {
    match self {
      :bad_comment(comment) => "{comment}"
      :bad_entry(line, problem) => "line {line}: {problem}"
    }
  }
}

// Whether a word is "(q,r)", with this place's two numbers.
pub spec fn names(word: [u8], at: Hex) -> Bool {
  word.find(',') is some(comma)
    and 0 < comma < word.size - 1
    and word[0] == '('
    and parsed_int(word[1..comma]) == at.q
    and parsed_int(word[comma + 1..word.size - 1]) == at.r
    and word[word.size - 1] == ')'
}

pub spec fn has_entry_for(row: [u8], at: Hex) -> Bool {
  any word in row.word_list() { names(word, at) }
}

pub spec fn is_row_read(row: [u8], listed: Set<Hex>) -> Bool {
  every word in row.word_list() {
    any at in listed { names(word, at) }
  }
}

// An urgent list is used for days, so it may name any segment of the mirror.
pub spec fn Kind.allows(self, at: Hex, conditions: Map<Hex, Condition>) -> Bool {
  match self {
    :log => conditions.get(at) == :dirty
    :urgent_list => conditions.has(at)
  }
}

// Whether this is a whole number as a report would print it, however large.
fn is_coordinate(text: [u8]) -> Bool {
  digits = text.strip_prefix("-") else text
  text == "0" or (digits.size > 0 and digits[0] != '0' and digits.all(digit => digit.is_digit()))
}

// Returns the q and the r of "(q,r)", or none if the word isn't an entry.
fn coordinates_in(word: [u8]) -> ([u8], [u8])? {
  inside = try word.strip_prefix("(")?.strip_suffix(")")
  (q, some(r)) = inside.cut(',') else return none
  if is_coordinate(q) and is_coordinate(r) { (q, r) } else { none }
}

// Returns none if a number is too large for an Int, and so for any mirror.
fn place_at(q: [u8], r: [u8]) -> Hex? { Hex { q: try q.to_int(), r: try r.to_int() } }

fn read_entry(word: [u8], conditions: Map<Hex, Condition>, kind: Kind) -> Hex {
  claim if succeeds { names(word, result) and kind.allows(result, conditions) }

  (q, r) = coordinates_in(word) else fail Problem.not_an_entry
  if place_at(q, r) is some(at) and conditions.get(at) is some(condition) {
    if kind == :log and condition != :dirty { fail Problem.not_due(at) }
    return at
  }

  fail Problem.no_segment(word.utf8_lossy())
}

fn add_entries(edit listed: Set<Hex>, row: [u8], conditions: Map<Hex, Condition>, kind: Kind) {
  claim if succeeds { is_row_read(row, listed) }
  claim every at in old listed { listed.has(at) }
  claim every at in listed {
    (old listed).has(at) or (kind.allows(at, conditions) and has_entry_for(row, at))
  }

  for word in row.words() { listed.add(read_entry(word, conditions, kind)) }
}

// Returns the listed segments. Each has to be in `conditions`, and a logged one has to be dirty.
pub fn parse(text: [u8], conditions: Map<Hex, Condition>, kind: Kind) -> Set<Hex> {
  // No segment counts as cleaned or urgent for an entry that nobody wrote, or that's in a comment.
  claim if succeeds {
    every at in result {
      kind.allows(at, conditions) and any row in rows_of(text) { has_entry_for(row, at) }
    }
  }

  // No word is passed over.
  claim if succeeds {
    every row in rows_of(text) { is_row_read(row, result) }
  }

  var listed = Set<Hex>(), line = 0
  spec lines = without_byte_order_mark(text).parts('\n')
  for whole_line in without_byte_order_mark(text).split('\n') {
    invariant line >= 0 and line + _rest.remaining().size == lines.size
    invariant every i in 0..line { is_row_read(rows_of(text)[i], listed) }

    line += 1
    row = without_comment(whole_line, line) catch e { fail Fault.bad_comment(e) }
    prove row == rows_of(text)[line - 1]
    add_entries(edit listed, row, conditions, kind) catch problem {
      fail Fault.bad_entry(line, problem)
    }
  }

  listed
}

pub fn combine(files: [EntryFile]) -> Set<Hex> {
  claim every at: Hex {
    result.has(at) == any file in files { file.places.has(at) }
  }

  var all = Set<Hex>()
  for file in files { all.add_all(file.places) }
  all
}
