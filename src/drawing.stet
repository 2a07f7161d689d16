// Draws maps as staggered rows of text.

import ./hex { Hex }
import ./honeycomb { Honeycomb }

pub const pitch = 4            // Columns from one segment to the next in its row.
pub const stagger = pitch / 2  // Columns from a segment to its neighbors above and below.

// Stands where there's no segment, so that a row without any isn't taken for a stray blank line.
pub const gap: u8 = '-'

// Returns how many columns to the right of the origin a segment is drawn.
pub fn column_of(at: Hex) -> Int { at.q * pitch + at.r * stagger }

// Returns a whole map file: the face if it's known, the count and the rows.
pub fn write(map: Honeycomb) -> Text {
  face_line = if map.face is some(face) { "face: {face.name}\n" } else { "" }
  "{face_line}segments: {map.segments.size}\n{draw(map)}"
}

// Draws a map in the form that `map_reader.parse` reads.
pub fn draw(map: Honeycomb) -> Text { draw_numbered(map, Map()) }

// Draws a map with numbers in place of some segments' symbols.
pub fn draw_numbered(map: Honeycomb, numbers: Map<Hex, Int>) -> Text {
  segments = map.segments.sorted_by(segment => (segment.at.r, segment.at.q))
  left_edge = segments.map(segment => column_of(segment.at)).min() else return ""
  letters = Map.of(map.marks, mark => (mark.at, mark.letter))

  var text = "", row = "", r = segments[0].at.r
  for segment in segments {
    if segment.at.r > r {
      text.add("{row}\n")
      text.add("{Char(gap)}\n".repeat(segment.at.r - r - 1))
      row.clear()
      r = segment.at.r
    }

    row.add(" ".repeat(column_of(segment.at) - left_edge - row.size))
    match numbers.get(segment.at) {
      none => row.push_char(Char(segment.condition.symbol))
      some(number) if number < 100 => row.add_int(number)
      some(_) => row.push('+')  // Three digits and a mark would run into the next segment.
    }

    if letters.get(segment.at) is some(letter) { row.push_char(letter) }
  }

  text + "{row}\n"
}
