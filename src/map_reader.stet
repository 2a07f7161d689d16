// Reads maps from staggered rows of text. Headers, such as "face: front", may come above the rows.

import ./drawing { column_of, gap, pitch, stagger }
import ./hex { Hex }
import ./honeycomb { Condition, Face, Honeycomb, Mark, Segment, uses_each_letter_once }
import ./text_lines { BadComment, Position, rows_of, without_byte_order_mark, without_comment }

// A map that was read from text. Its first segment is at the origin, and was written at `start`.
pub data ParsedMap { map: Honeycomb, start: Position }

pub type Problem =
  | unknown_symbol
  | tab
  | off_grid
  | stray_mark
  | repeated_mark
  | missing_row
  | late_header
  | repeated_header
  | unknown_face
  | bad_count

table Problem.message(self) -> Str {
  :unknown_symbol  => "expected . for clean, * for dirty, ? for not seen or - for a gap"
  :tab             => "a tab has no fixed width, so use spaces"
  :off_grid        => "out of step: segments are 4 columns apart, and each row is staggered by 2"
  :stray_mark      => "a mark's letter goes right after its segment, as in .A"
  :repeated_mark   => "this mark is already on another segment"
  :missing_row     => "a blank line, a comment or a ruled line can't come between rows"
  :late_header     => "this line has to come above the first row"
  :repeated_header => "a map may have only one line of this kind"
  :unknown_face    => "expected face: front or face: rear"
  :bad_count       => "expected only digits, as in segments: 36"
}

pub type ReadError =
  | no_segments
  | bad_comment(BadComment)
  | misdrawn(Position, Problem)
  | miscounted(stated: Text, drawn: Int)

ReadError is Shown {
  fn text(self) -> Text {
    match self {
      :no_segments => "the map has no segments"
      :bad_comment(comment) => "{comment}"
      :misdrawn(position, problem) => "{position}: {problem.message()}"
      :miscounted(stated, drawn) => {
        noun = if stated == "1" { "segment" } else { "segments" }
        "the map says {stated} {noun}, but has {drawn}"
      }
    }
  }
}

// Returns where the segment at `at` was written.
pub fn ParsedMap.position_of(self, at: Hex) -> Position {
  Position { line: @start.line + at.r, column: @start.column + column_of(at) }
}

// Whether a map that starts at `start` has the place `at` on this line and in this column.
pub spec fn is_written_at(at: Hex, start: Position, line: Int, column: Int) -> Bool {
  line == start.line + at.r and column == start.column + 4 * at.q + 2 * at.r
}

// Returns none if the position is between the grid's segments.
fn hex_at(position: Position, start: Position) -> Hex? {
  r = position.line - start.line
  across = position.column - start.column - r * stagger
  if across % pitch == 0 { Hex { q: across / pitch, r } } else { none }
}

fn condition_of(symbol: u8) -> Condition? {
  for condition in Condition.all {
    if condition.symbol == symbol { return condition }
  }

  none
}

// Whether each `.`, `*` and `?` in a row became a segment, in its place and with its condition.
spec fn is_row_read(row: [u8], line: Int, segments: [Segment], start: Position?) -> Bool {
  every index, symbol in row {
    if symbol is '.' | '*' | '?' {
      start is some(first) and any segment in segments {
        stands_for(symbol, segment.condition) and is_written_at(segment.at, first, line, index + 1)
      }
    }
  }
}

spec fn stands_for(symbol: u8, condition: Condition) -> Bool {
  (symbol, condition) is ('.', :clean) | ('*', :dirty) | ('?', :unseen)
}

// Whether a segment is written in this row.
spec fn is_in_row(segment: Segment, row: [u8], line: Int, start: Position?) -> Bool {
  start is some(first) and any index, symbol in row {
    stands_for(symbol, segment.condition) and is_written_at(segment.at, first, line, index + 1)
  }
}

// Whether a mark's letter is written in this row, right after the segment that it's on.
spec fn is_mark_in_row(mark: Mark, row: [u8], line: Int, start: Position?) -> Bool {
  start is some(first) and any index, symbol in row {
    Int(mark.letter) == symbol
      and is_written_at(mark.at, first, line, index)
      and index > 0
      and row[index - 1] is '.' | '*' | '?'
  }
}

// Whether each capital letter in a row became a mark, on the segment that it follows.
spec fn are_marks_read(row: [u8], line: Int, marks: [Mark], start: Position?) -> Bool {
  every index, symbol in row {
    if symbol is 'A'..='Z' {
      start is some(first) and any mark in marks {
        Int(mark.letter) == symbol and is_written_at(mark.at, first, line, index)
      }
    }
  }
}

spec fn states_face(row: [u8], face: Face) -> Bool {
  value_after("face:", row) is some(word) and match face {
    :front => word == "front"
    :rear => word == "rear"
  }
}

spec fn count_segments(row: [u8]) -> Int { row.count(symbol => symbol is '.' | '*' | '?') }

// Whether a line states this count, if it states one at all.
spec fn allows_count(row: [u8], count: Int) -> Bool {
  if value_after("segments:", row.trim_end()) is some(digits) { digits.parse_digits(10) == count }
}

proof fn trimming_keeps_count(row: [u8]) {
  claim count_segments(row.trim_end()) == count_segments(row)
}

// What has been read so far. There's no start until the first segment.
type Reader { map: Honeycomb = Honeycomb {}, start: Position? = none, count: List<u8>? = none }

fn Reader.add_segment(edit self, position: Position, condition: Condition) {
  start = @start else position
  @start = start
  at = hex_at(position, start) else fail ReadError.misdrawn(position, :off_grid)
  @map.segments.push(Segment { at, condition })
}

// Puts a mark on the segment that was read last.
fn Reader.add_mark(edit self, position: Position, letter: Char) {
  if @map.marks.any(mark => mark.letter == letter) {
    fail ReadError.misdrawn(position, :repeated_mark)
  }

  segment = @map.segments.last() else panic("a mark is only added after its segment")
  @map.marks.push(Mark { letter, at: segment.at })
}

fn Reader.add_row(edit self, line: Int, row: [u8]) {
  claim if succeeds { is_row_read(row, line, @map.segments, @start) }
  claim if succeeds {
    @map.segments.size == (old @map.segments).size + count_segments(row)
  }

  claim (old @start) is none or @start == old @start
  claim every segment in old @map.segments { @map.segments.has(segment) }
  claim every segment in @map.segments {
    (old @map.segments).has(segment) or is_in_row(segment, row, line, @start)
  }

  claim if succeeds { are_marks_read(row, line, @map.marks, @start) }
  claim if uses_each_letter_once(old @map.marks) { uses_each_letter_once(@map.marks) }
  claim every mark in old @map.marks { @map.marks.has(mark) }
  claim every mark in @map.marks {
    (old @map.marks).has(mark) or is_mark_in_row(mark, row, line, @start)
  }

  for index, symbol in row {
    invariant if index > 0 and row[index - 1] is '.' | '*' | '?' {
      @start is some(first)
        and @map.segments.last() is some(last)
        and is_written_at(last.at, first, line, index)
    }

    position = Position { line, column: index + 1 }
    if condition_of(symbol) is some(condition) {
      @add_segment(position, condition)
    } else if symbol is 'A'..='Z' {
      follows_segment = index > 0 and condition_of(row[index - 1]) is not none
      if not follows_segment { fail ReadError.misdrawn(position, :stray_mark) }
      @add_mark(position, Char(symbol))
    } else if symbol == '\t' {
      fail ReadError.misdrawn(position, :tab)
    } else if symbol != ' ' and symbol != gap {
      fail ReadError.misdrawn(position, :unknown_symbol)
    }
  }
}

// Returns what follows a header's key, or none if the line doesn't start with that key.
fn value_after(key: [u8], row: [u8]) -> [u8]? {
  rest = try row.trim_start_chars(" ").strip_prefix(key)
  rest.trim_start_chars(" ")
}

// A count is kept as it's written, since it may have too many digits for an Int.
type Header = face(Face) | count(List<u8>)

// Returns none if the line isn't a header, and fails if it's one with a wrong value.
fn header_in(row: [u8], position: Position) -> Header? {
  claim if succeeds {
    every face: Face { (result == :face(face)) == states_face(row, face) }
  }

  // A header hides no segment or mark.
  claim if succeeds and result is not none {
    every symbol in row { symbol is not '.' | '*' | '?' | 'A'..='Z' }
  }

  if value_after("segments:", row) is some(digits) {
    if digits.size > 0 and digits.all(digit => digit.is_digit()) { return :count(digits) }
    fail ReadError.misdrawn(position, :bad_count)
  }

  word = try value_after("face:", row)
  if word == "front" { return :face(:front) }
  if word == "rear" { return :face(:rear) }
  fail ReadError.misdrawn(position, :unknown_face)
}

fn Reader.add_header(edit self, position: Position, header: Header) {
  match header {
    :face(face) => {
      if @map.face is not none { fail ReadError.misdrawn(position, :repeated_header) }
      @map.face = face
    }
    :count(digits) => {
      if @count is not none { fail ReadError.misdrawn(position, :repeated_header) }
      @count = digits
    }
  }
}

fn check_count(digits: [u8], drawn: Int) {
  stated = digits.parse_digits(10) else fail ReadError.miscounted(digits.utf8_lossy(), drawn)
  if stated != drawn { fail ReadError.miscounted("{stated}", drawn) }
}

// Whether a line only has dashes, and they aren't spaced as a row's gaps would be.
fn is_ruled(row: [u8]) -> Bool {
  claim if result {
    every symbol in row { symbol == gap or symbol == ' ' }
  }

  first = row.find(gap) else return false
  row.all(symbol => symbol == gap or symbol == ' ')
    and any index, symbol in row { symbol == gap and (index - first) % pitch != 0 }
}

// Takes bytes, so that a comment may be in any encoding.
pub fn parse(text: [u8]) -> ParsedMap {
  // No segment is skipped, misplaced or misread.
  claim if succeeds {
    every i, row in rows_of(text) { is_row_read(row, i + 1, result.map.segments, result.start) }
  }

  // None is made up, or taken from a comment.
  claim if succeeds {
    every segment in result.map.segments {
      any i, row in rows_of(text) { is_in_row(segment, row, i + 1, result.start) }
    }
  }

  // The same goes for the marks.
  claim if succeeds {
    every i, row in rows_of(text) { are_marks_read(row, i + 1, result.map.marks, result.start) }
  }

  claim if succeeds {
    every mark in result.map.marks {
      any i, row in rows_of(text) { is_mark_in_row(mark, row, i + 1, result.start) }
    }
  }

  // So a text that puts one letter on two segments is refused.
  claim if succeeds { uses_each_letter_once(result.map.marks) }

  // A `#` that's written for a segment isn't passed over, even at the end of its row.
  claim if succeeds {
    every row in rows_of(text) { not row.has('#') }
  }

  // The map has a face exactly if a line states it.
  claim if succeeds {
    every face: Face {
      (result.map.face == face) == any row in rows_of(text) { states_face(row.trim_end(), face) }
    }
  }

  // It has as many segments as are drawn, and as any line says.
  claim if succeeds {
    result.map.segments.size == rows_of(text).sum(row => count_segments(row))
  }

  claim if succeeds {
    every row in rows_of(text) { allows_count(row, result.map.segments.size) }
  }

  var reader = Reader {}, line = 0, last_row: Int? = none
  spec lines = without_byte_order_mark(text).parts('\n')
  for whole_line in without_byte_order_mark(text).split('\n') {
    invariant line >= 0 and line + _rest.remaining().size == lines.size
    invariant every i in 0..line {
      is_row_read(rows_of(text)[i], i + 1, reader.map.segments, reader.start)
    }

    invariant every segment in reader.map.segments {
      any i in 0..line { is_in_row(segment, rows_of(text)[i], i + 1, reader.start) }
    }

    invariant every i in 0..line {
      are_marks_read(rows_of(text)[i], i + 1, reader.map.marks, reader.start)
    }

    invariant every mark in reader.map.marks {
      any i in 0..line { is_mark_in_row(mark, rows_of(text)[i], i + 1, reader.start) }
    }

    invariant every i in 0..line { not rows_of(text)[i].has('#') }
    invariant every face: Face {
      (reader.map.face == face)
        == any i in 0..line { states_face(rows_of(text)[i].trim_end(), face) }
    }

    invariant reader.map.segments.size == rows_of(text)[..line].sum(row => count_segments(row))
    invariant every i in 0..line {
      if value_after("segments:", rows_of(text)[i].trim_end()) is some(digits) {
        reader.count is some(kept) and kept == digits
      }
    }

    prove whole_line == lines[line]
    line += 1
    untrimmed = without_comment(whole_line, line) catch e { fail ReadError.bad_comment(e) }
    row = untrimmed.trim_end()
    prove row == rows_of(text)[line - 1].trim_end()
    prove count_segments(row) == count_segments(rows_of(text)[line - 1]) by {
      trimming_keeps_count(rows_of(text)[line - 1])
    }

    if row.is_empty() or is_ruled(row) { continue }

    line_start = Position { line, column: 1 }
    if header_in(row, line_start) is some(header) {
      if last_row is not none { fail ReadError.misdrawn(line_start, :late_header) }
      reader.add_header(line_start, header)
      continue
    }

    if last_row is some(above) and above + 1 != line {
      fail ReadError.misdrawn(Position { line: above + 1, column: 1 }, :missing_row)
    }

    reader.add_row(line, row)
    last_row = line
  }

  if reader.count is some(digits) { check_count(digits, reader.map.segments.size) }
  start = reader.start else fail ReadError.no_segments
  ParsedMap { map: reader.map, start }
}
