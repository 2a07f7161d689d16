// Maps as staggered rows of text.

import ./hex { Hex }
import ./honeycomb { Condition, Honeycomb, Mark, Segment }

const pitch = 4            // Columns from one segment to the next in its row.
const stagger = pitch / 2  // Columns from a segment to its neighbors above and below.

// Stands where there's no segment, so that a row without any isn't taken for a stray blank line.
const gap: u8 = '-'

const byte_order_mark: [u8] = [0xEF, 0xBB, 0xBF]

// A place in a text. Both numbers count from 1.
pub data Position { line: Int, column: Int }

// A map that was read from text. Its first segment is at the origin, and was written at `start`.
pub data Drawing { map: Honeycomb, start: Position }

pub type Problem = unknown_symbol | tab | off_grid | stray_mark | repeated_mark | missing_row

table Problem.message(self) -> Str {
  :unknown_symbol => "expected . for clean, * for dirty, ? for not seen or - for a gap"
  :tab            => "a tab has no fixed width, so use spaces"
  :off_grid       => "out of step: segments are 4 columns apart, and each row is staggered by 2"
  :stray_mark     => "a mark's letter goes right after its segment, as in .A"
  :repeated_mark  => "this mark is already on another segment"
  :missing_row    => "a blank line or a comment can't come between rows"
}

pub type ReadError = no_segments | misdrawn(Position, Problem)

ReadError is Shown {
  fn text(self) -> Text {
    match self {
      :no_segments => "the map has no segments"
      :misdrawn(position, problem) => "{position}: {problem.message()}"
    }
  }
}

Position is Shown {
  fn text(self) -> Text { "line {@line}, column {@column}" }
}

// Returns where the segment at `at` was written.
pub fn Drawing.position_of(self, at: Hex) -> Position {
  Position { line: @start.line + at.r, column: @start.column + column_of(at) }
}

// Returns none if the position is between the grid's segments.
fn hex_at(position: Position, start: Position) -> Hex? {
  r = position.line - start.line
  across = position.column - start.column - r * stagger
  if across % pitch == 0 { Hex { q: across / pitch, r } } else { none }
}

fn condition_of(symbol: u8) -> Condition? {
  for condition in Condition.all {
    if condition.symbol == symbol { return condition }
  }

  none
}

// What has been read so far. There's no start until the first segment.
type Reader { map: Honeycomb = Honeycomb {}, start: Position? = none }

fn Reader.add_segment(edit self, position: Position, condition: Condition) {
  start = @start else position
  @start = start
  at = hex_at(position, start) else fail ReadError.misdrawn(position, :off_grid)
  @map.segments.push(Segment { at, condition })
}

// Puts a mark on the segment that was read last.
fn Reader.add_mark(edit self, position: Position, letter: Char) {
  if @map.marks.any(mark => mark.letter == letter) {
    fail ReadError.misdrawn(position, :repeated_mark)
  }

  segment = @map.segments.last() else panic("a mark is only added after its segment")
  @map.marks.push(Mark { letter, at: segment.at })
}

fn Reader.add_row(edit self, line: Int, row: [u8]) {
  for index, symbol in row {
    position = Position { line, column: index + 1 }
    if condition_of(symbol) is some(condition) {
      @add_segment(position, condition)
    } else if symbol is 'A'..='Z' {
      follows_segment = index > 0 and condition_of(row[index - 1]) is not none
      if not follows_segment { fail ReadError.misdrawn(position, :stray_mark) }
      @add_mark(position, Char(symbol))
    } else if symbol == '\t' {
      fail ReadError.misdrawn(position, :tab)
    } else if symbol != ' ' and symbol != gap {
      fail ReadError.misdrawn(position, :unknown_symbol)
    }
  }
}

// Takes bytes, so that a comment may be in any encoding.
pub fn parse(text: [u8]) -> Drawing {
  var reader = Reader {}, line = 0, last_row: Int? = none
  for whole_line in (text.strip_prefix(byte_order_mark) else text).split('\n') {
    line += 1
    row = whole_line.cut('#').0.trim_end()
    if row.is_empty() { continue }
    if last_row is some(above) and above + 1 != line {
      fail ReadError.misdrawn(Position { line: above + 1, column: 1 }, :missing_row)
    }

    reader.add_row(line, row)
    last_row = line
  }

  start = reader.start else fail ReadError.no_segments
  Drawing { map: reader.map, start }
}

// Returns how many columns to the right of the origin a segment is drawn.
fn column_of(at: Hex) -> Int { at.q * pitch + at.r * stagger }

// Draws a map in the form that `parse` reads.
pub fn draw(map: Honeycomb) -> Text { draw_with(map, segment => segment.condition.symbol) }

// Draws a map with the caller's choice of ASCII symbol for each segment.
pub fn draw_with(map: Honeycomb, symbol_of: fn(Segment) -> u8) -> Text {
  segments = map.segments.sorted_by(segment => (segment.at.r, segment.at.q))
  left_edge = segments.map(segment => column_of(segment.at)).min() else return ""
  letters = Map.of(map.marks, mark => (mark.at, mark.letter))

  var text = "", row = "", r = segments[0].at.r
  for segment in segments {
    if segment.at.r > r {
      text.add("{row}\n")
      text.add("{Char(gap)}\n".repeat(segment.at.r - r - 1))
      row.clear()
      r = segment.at.r
    }

    row.add(" ".repeat(column_of(segment.at) - left_edge - row.size))
    row.push_char(Char(symbol_of(segment)))
    if letters.get(segment.at) is some(letter) { row.push_char(letter) }
  }

  text + "{row}\n"
}
