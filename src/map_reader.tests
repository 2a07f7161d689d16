import ./text_lines { byte_order_mark }

fn segment(q: Int, r: Int, condition: Condition) -> Segment {
  Segment { at: Hex { q, r }, condition }
}

fn misdrawn(line: Int, column: Int, problem: Problem) -> ReadError {
  :misdrawn(Position { line, column }, problem)
}

fn trailing_comment(line: Int, column: Int) -> ReadError {
  :bad_comment(BadComment { position: Position { line, column }, problem: :trailing })
}

fn error_in(text: [u8]) -> ReadError? {
  _ = parse(text) catch e { return e }
  none
}

test "staggered rows become coordinates" {
  parsed = parse("# Monday\n\n  .A  *\n?   -   *B\n  .\n  # The hub is open.\n\n")
  expect parsed.map.segments == [
    segment(0, 0, :clean),
    segment(1, 0, :dirty),
    segment(-1, 1, :unseen),
    segment(1, 1, :dirty),
    segment(-1, 2, :clean),
  ]
  expect parsed.map.marks
    == [Mark { letter: 'A', at: Hex { q: 0, r: 0 } }, Mark { letter: 'B', at: Hex { q: 1, r: 1 } }]
  expect parsed.position_of(Hex { q: 1, r: 1 }) == Position { line: 4, column: 9 }
}

test "a row of gaps counts as a row" {
  expect parse(".\n-\n*").map.segments == [segment(0, 0, :clean), segment(-1, 2, :dirty)]
}

test "a byte-order mark, CR LF and a comment in Latin-1 change nothing" {
  text = concat([byte_order_mark, "# ma", [0xF1], "ana\r\n.A  * \r\n  ?\r\n"])
  expect parse(text) == parse("\n.A  *\n  ?")
  expect parse(concat([byte_order_mark, ".A  *\n  ?"])) == parse(".A  *\n  ?")
}

test "a comment may end with a doubled CR, which hides nothing" {
  expect parse("# east\r\r\n.A  * \r\r\n  ?\r\r\n") == parse("\n.A  *\n  ?")
}

test "a mistake is refused, with its position" {
  expect error_in(".   x") == misdrawn(1, 5, :unknown_symbol)
  expect error_in(".a") == misdrawn(1, 2, :unknown_symbol)
  expect error_in(".   ·") == misdrawn(1, 5, :unknown_symbol)
  expect error_in(".\r  .") == misdrawn(1, 2, :unknown_symbol)
  expect error_in("\t.") == misdrawn(1, 1, :tab)
  expect error_in(". .") == misdrawn(1, 3, :off_grid)
  expect error_in(".   .\n.   .") == misdrawn(2, 1, :off_grid)
  expect error_in("   .\n.") == misdrawn(2, 1, :off_grid)
  expect error_in("A") == misdrawn(1, 1, :stray_mark)
  expect error_in(".AB") == misdrawn(1, 3, :stray_mark)
  expect error_in(".   -A") == misdrawn(1, 6, :stray_mark)
  expect error_in(".A  *A") == misdrawn(1, 6, :repeated_mark)
  expect error_in(".\n\n.") == misdrawn(2, 1, :missing_row)
  expect error_in(".\n# note\n  .") == misdrawn(2, 1, :missing_row)
  expect error_in(each("", " \n", "# nothing", "-   -")) == :no_segments
}

test "a # after anything but white space is refused, at the line's first #" {
  expect error_in(".   #") == trailing_comment(1, 5)
  expect error_in(".\n  .A# a note #2") == trailing_comment(2, 5)
  expect error_in("{each("-   ", "----", "x   ", "·   ")}# a note\n.") == trailing_comment(1, 5)
}

// Noise is seldom a map, unless it's put in a map's own symbols.
fn in_map_symbols(noise: [u8]) -> List<u8> {
  symbols = "*.?A#-\n     ".bytes
  noise.map(byte => symbols[Int(byte) % symbols.size])
}

test "any bytes are read or refused, and each segment is where it was written" (noise: List<u8>) {
  for text in [noise, in_map_symbols(noise)] {
    parsed = parse(text) catch _ { continue }
    lines = (text.strip_prefix(byte_order_mark) else text).split('\n').list()
    for found in parsed.map.segments {
      position = parsed.position_of(found.at)
      expect lines[position.line - 1][position.column - 1] == found.condition.symbol
    }
  }
}

type Margin = Int where 0 <= it <= 5

test "margins, comments, line endings and written gaps change nothing but positions" (
  top: Margin,
  left: Margin,
  has_comments: Bool,
  has_returns: Bool,
  has_gaps: Bool,
) {
  plain = "  .A  *\n?       *B\n-\n.Z      ?"
  ending = if has_returns { "\r\n" } else { "\n" }
  aside = (if has_comments { " \t# not *C\t. #2" } else { "" }) + ending
  var text = aside.repeat(top)
  for row in plain.lines() {
    text.add(" ".repeat(left) + row.replace("      ", if has_gaps { "  -   " } else { "      " }))
    text.add(ending)
  }

  expect parse(text + aside)
    == ParsedMap { map: parse(plain).map, start: Position { line: top + 1, column: left + 3 } }
}

// Each way that Unicode has to end a line, and so that an editor may show as one.
table Ending          | text: Str {
  line_feed           | "\n"
  cr_lf               | "\r\n"
  carriage_return     | "\r"
  vertical_tab        | "\u{b}"
  form_feed           | "\u{c}"
  next_line           | "\u{85}"
  line_separator      | "\u{2028}"
  paragraph_separator | "\u{2029}"
}

test "a map is read as an editor shows it or refused, however a line ends" (remark: Text) {
  var words = copy remark
  for ending in Ending.all { words = words.replace(ending.text, "") }

  lines = ["", "  *A  *", "?       *B", "-", "*Z      *", ""]
  shown = parse(lines.join("\n"))
  for ending in Ending.all {
    for odd_line in 0..lines.size {
      for comment in ["", "#{words}", " # Åsa… {words}"] {
        var text = ""
        for i, line in lines {
          text.add(if i == odd_line { "{line}{comment}{ending.text}" } else { "{line}\n" })
        }

        if not comment.is_empty() and not lines[odd_line].is_empty() {
          expect error_in(text) is some(:bad_comment(bad)) and bad.position.line == odd_line + 1
          continue
        }

        found = parse(text) catch _ {
          expect ending is not :line_feed | :cr_lf
          continue
        }

        expect found.map == shown.map
      }
    }
  }
}

// A ruled line has at least two dashes, closer together than segments are.
type Dashes = Int where 2 <= it <= 9
type Spacing = Int where 1 <= it <= 3

// A line that's no part of the honeycomb.
type Aside = blank(Margin) | comment(Margin) | rule(Margin, Dashes, Spacing)

fn Aside.line(self) -> Text {
  match self {
    :blank(margin) => " ".repeat(margin)
    :comment(margin) => " ".repeat(margin) + "# -   *"
    :rule(margin, dashes, spacing) => " ".repeat(margin) + "-".pad_end(spacing).repeat(dashes)
  }
}

test "lines that aren't rows never move a row" (first: Aside, more: List<Aside>) {
  rows: List<Text> = ["  *A  *", "*   *   *B", "  *C  *"]
  asides = [first.line()] + more.map(aside => aside.line())
  for at in 0..=rows.size {
    text = (rows[..at] + asides + rows[at..]).join("\n")
    if 0 < at < rows.size {
      expect error_in(text) == misdrawn(at + 1, 1, :missing_row)
    } else {
      expect parse(text).map == parse(rows.join("\n")).map
    }
  }
}

test "gaps that are spaced as segments are make a row" (margin: Margin, dashes: Dashes) {
  expect parse(".\n{" ".repeat(margin)}{"-   ".repeat(dashes)}\n*") == parse(".\n-\n*")
}

test "headers are read in either order among lines that aren't rows, however they're spaced" (
  face: Face,
  above: List<Aside>,
  between: List<Aside>,
  below: List<Aside>,
  is_count_first: Bool,
  margins: (Margin, Margin, Margin),
) {
  (left, middle, right) = (" ".repeat(margins.0), " ".repeat(margins.1), " ".repeat(margins.2))
  rows: List<Text> = ["  *A  *", "?   .   *B"]
  var headers: List<Text> = [
    "{left}face:{middle}{face.name}{right}",
    "{left}segments:{middle}5{right}",
  ]
  if is_count_first { headers.reverse() }

  lines = above.map(aside => aside.line())
    + headers[..1]
    + between.map(aside => aside.line())
    + headers[1..]
    + below.map(aside => aside.line())
  for ending in ["\n", "\r\n"] {
    expect parse((lines + rows).join(ending)) == ParsedMap {
      map: Honeycomb { ..parse(rows.join("\n")).map, face },
      start: Position { line: lines.size + 1, column: 3 },
    }
  }
}

test "a face that's misspelled, repeated or below a row is refused, with its line" {
  for word in ["", "back", "Front", "front rear", "front.", "\tfront", "front\r*   *"] {
    expect error_in("\nface: {word}\n.") == misdrawn(2, 1, :unknown_face)
  }

  expect error_in("\nFace: front\n.") == misdrawn(2, 1, :stray_mark)
  expect error_in("\nface : front\n.") == misdrawn(2, 1, :unknown_symbol)
  expect error_in("\tface: front\n.") == misdrawn(1, 1, :tab)
  expect error_in("face: rear # east\n.") == trailing_comment(1, 12)
  expect error_in("face: rear\n\nface: rear\n.") == misdrawn(3, 1, :repeated_header)
  expect error_in("face: rear\nface: front\n.") == misdrawn(2, 1, :repeated_header)
  expect error_in(".\nface: rear\n.") == misdrawn(2, 1, :late_header)
  expect error_in(".\n\nface: rear") == misdrawn(3, 1, :late_header)
  expect error_in("-\nface: rear\n.") == misdrawn(2, 1, :late_header)
  expect error_in("face: rear\n") == :no_segments
}

test "a count that isn't digits alone, is repeated or is below a row is refused, with its line" {
  for value in ["", "one", "+1", "-1", "1.0", "0x1", "0_1", "0,001", "0 1", "1 *", "١"] {
    expect error_in("\nsegments: {value}\n.") == misdrawn(2, 1, :bad_count)
  }

  expect error_in("\nSegments: 1\n.") == misdrawn(2, 1, :stray_mark)
  expect error_in("segments: 1\nface: rear\nsegments: 1\n.") == misdrawn(3, 1, :repeated_header)
  expect error_in("face: rear\n.\n# That's all.\nsegments: 1") == misdrawn(4, 1, :late_header)
}

test "a map that states its count loses no segment unnoticed, wherever it's cut" {
  (header, rows) = ("segments: 6\n", "  *A  ?\n.   -   *B\n  *C  *\n")
  for from in 0..rows.size {
    for to in from + 1..=rows.size {
      for patch in ["", "#"] {
        found = parse("{header}{rows[..from]}{patch}{rows[to..]}") catch _ { continue }
        expect found.map.segments.size == 6
      }
    }
  }
}

test "a count has to be exact, however many digits it has" {
  expect error_in("segments: {"0".repeat(each(0, 1, 30))}3\n.A  -   *   ?") is none
  for stated in ["0", "2", "4", "18446744073709551619"] {
    expect error_in("segments: {stated}\n.A  -   *   ?\n# .*?") == :miscounted(stated, 3)
  }

  expect error_in("segments: 07\n") == :miscounted("7", 0)
}

test "a slip on any line comes before a wrong count" {
  expect error_in("segments: 1\n.   .\n  .   x") == misdrawn(3, 7, :unknown_symbol)
  expect error_in("segments: {"9".repeat(30)}\n.\n\n.") == misdrawn(3, 1, :missing_row)
  expect error_in("segments: 2\n.\nface: rear") == misdrawn(3, 1, :late_header)
}

test "true headers leave any rows read or refused as they were" (noise: List<u8>, face: Face) {
  rows = in_map_symbols(noise)
  plain = concat(["\n\n", rows])
  count = rows.lines()
    .filter(row => not row.trim().starts_with("#"))
    .sum(row => row.count(symbol => symbol is '.' | '*' | '?'))
  stated = concat(["face: {face.name}\nsegments: {count}\n", rows])
  expect error_in(stated) == error_in(plain)

  var expected = parse(plain) catch _ { return }
  expected.map.face = face
  expect parse(stated) == expected
}
