import ./map_reader
import ./mirror

// Returns the segments that a log has, or why it's refused.
fn outcome(log: [u8], kind: Kind = :log) -> Text {
  merged = mirror.reconcile([map_reader.parse("  .A  *B\n*   .C  ?\n  -   .\n").map])
  listed = parse(log, merged.conditions, kind) catch e { return "{e}" }
  listed.keys().map(at => "{at}").join(" ")
}

test "a log may have no entries" {
  expect outcome(each("", "\n \t\r\n", "\u{feff}", "# (1,0)")) == ""
}

test "any white space separates entries, and a repeated one counts once" {
  space = each(" ", "\t", "\n", "\r\n", "\r", "\n\n  # Tuesday\r\n  ")
  expect outcome("(1,0){space}(-1,1){space}(1,0){space}") == "(1,0) (-1,1)"
}

test "a byte order mark is skipped at the start, and nowhere else" {
  expect outcome("\u{feff}{each("", "# Monday\n")}(1,0)") == "(1,0)"
  expect outcome("\n\u{feff}(1,0)").starts_with("line 2: expected entries")
}

test "comments follow the rules for maps" {
  latin1: [u8] = ['#', 0xF1, '\n']
  expect outcome(concat([latin1, "(1,0)"])) == "(1,0)"
  expect outcome("\n{each("(1,0)", "(9,9)")} # Monday")
    == "line 2, column 7: # starts a comment, which needs a line of its own"
  expect outcome("# Monday{each("\r", "\u{2028}")}(1,0)")
    == "line 1, column 1: this comment has a line break that isn't LF or CR LF"
}

test "an entry has to be spelled as the report spells it" {
  for word in [
    "(1, 0)", "( 1,0)", "1,0", "(1,0", "1,0)", "(1)", "()", "(", "(,0)", "(1,)", "(-,0)", "(1,0,0)",
    "(+1,0)", "(01,0)", "(1,00)", "(1,-0)", "(--1,1)", "(1.0,0)", "(1,0)(-1,1)", "(1,0),", "-----",
    "face: front", "(99999999999999999999,x)",
  ] {
    expect outcome("(1,0)\n{word}")
      == "line 2: expected entries as the report prints them, such as (-1,2)"
  }
}

test "an entry in a gap or off the mirror has no segment, however far it is" {
  far = "9".repeat(30)
  entry =
    each("(-1,2)", "(9,9)", "({Int.min_value()},{Int.max_value()})", "({far},0)", "(1,-{far})")
  expect outcome(entry) == "line 1: the mirror has no segment at {entry}"
}

test "a segment that's clean or wasn't seen is not due" {
  entry = each("(0,0)", "(1,1)")
  expect outcome(entry) == "line 1: {entry} is not due for cleaning"
}

test "the first fault is named, whatever its kind" {
  faults = ["(0,0)", "(9,9)", "x", "(1,0) #"]
  first = "# Monday\n\n{each(faults)}\n"
  expect outcome(first).starts_with("line 3")
  expect outcome(first + each(faults)) == outcome(first)
}

test "any place is read back as it's printed" (at: Hex) {
  expect parse("{at}", Map.of_pairs([(at, Condition.dirty)]), each(Kind.all)) == Set.of([at])
}

test "an urgent list may name a segment that's clean or wasn't seen" {
  expect outcome("(0,0) (1,0) (1,1) (0,0)", :urgent_list) == "(0,0) (1,0) (1,1)"
}

test "an urgent list's faults get the line and the words that a log's would" {
  fault = each("(1, 0)", "(01,0)", "(-1,2)", "({"9".repeat(30)},0)", "(1,0) # oil", "# oil\r(1,0)")
  refusal = outcome("(0,0)\n{fault}", :urgent_list)
  expect refusal.starts_with("line 2") and refusal == outcome("(1,0)\n{fault}")
}
