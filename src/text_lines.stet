// The rules for lines and comments that maps, logs and urgent lists share.

pub const byte_order_mark: [u8] = [0xEF, 0xBB, 0xBF]

// Only LF ends a line here, but an editor may start a new one at any of these too.
const other_line_breaks: List<Text> = ["\r", "\u{b}", "\u{c}", "\u{85}", "\u{2028}", "\u{2029}"]

// A place in a text. Both numbers count from 1.
pub data Position { line: Int, column: Int }

Position is Shown {
  fn text(self) -> Text { "line {@line}, column {@column}" }
}

pub table CommentProblem | message: Str {
  run_on                 | "this comment has a line break that isn't LF or CR LF"
  trailing               | "# starts a comment, which needs a line of its own"
}

pub data BadComment { position: Position, problem: CommentProblem }

BadComment is Shown {
  fn text(self) -> Text { "{@position}: {@problem.message}" }
}

pub spec fn is_comment(line: [u8]) -> Bool {
  line.find('#') is some(first) and every i in 0..first { line[i].is_space() }
}

// Returns a text's lines. Those that are comments are left empty, and the others are whole.
pub spec fn rows_of(text: [u8]) -> [[u8]] {
  lines = (text.strip_prefix(byte_order_mark) else text).parts('\n')
  lines.map(line => if is_comment(line) { line[..0] } else { line })
}

// Whether a comment seems to end early, so that the rest of it could hide segments or entries.
fn runs_on(comment: [u8]) -> Bool {
  other_line_breaks.any(line_break => comment.trim_end().contains(line_break))
}

pub fn without_byte_order_mark(text: [u8]) -> [u8] { text.strip_prefix(byte_order_mark) else text }

// Fails if a comment doesn't have the line to itself.
pub fn without_comment(whole_line: [u8], line: Int) -> [u8] {
  claim if succeeds {
    if is_comment(whole_line) {
      result.is_empty()
    } else {
      result == whole_line and not result.has('#')
    }
  }

  (ahead, comment) = whole_line.cut('#')
  words = comment else return whole_line
  position = Position { line, column: ahead.utf8_lossy().char_count() + 1 }
  if runs_on(words) { fail BadComment { position, problem: :run_on } }
  if not ahead.trim_end().is_empty() { fail BadComment { position, problem: :trailing } }
  whole_line[..0]
}
