// Which maps are accepted, and the words that refuse the others.

import server/scenarios { CommandResult, run_command, write_file }
import ./helpers { refusal, underside, with_maps }

test "a map that's misdrawn is refused" with scenarios {
  with_maps(() => {
    write_file("bad", ".A  *A\n")
    expect run_command("bad")
      == refusal("bad: line 1, column 6: this mark is already on another segment")
    write_file("empty", "")
    expect run_command("empty") == refusal("empty: the map has no segments")
  })
}

test "each slip within a row is explained in its own words" with scenarios {
  with_maps(() => {
    for (text, message) in [
      (".   x", "expected . for clean, * for dirty, ? for not seen or - for a gap"),
      (".   \t.", "a tab has no fixed width, so use spaces"),
      ("  . .", "out of step: segments are 4 columns apart, and each row is staggered by 2"),
      (".   A", "a mark's letter goes right after its segment, as in .A"),
    ] {
      write_file("bad", text)
      expect run_command("bad") == refusal("bad: line 1, column 5: {message}")
    }
  })
}

test "a comment that ends with a lone CR doesn't hide the dirty row below it" with scenarios {
  with_maps(() => {
    write_file("mixed", ".A  .B\n  .C  .  # east\r*   *\n")
    expect run_command("mixed")
      == refusal("mixed: line 2, column 10: this comment has a line break that isn't LF or CR LF")
  })
}

test "a # that's written for a segment doesn't hide the dirty one after it" with scenarios {
  with_maps(() => {
    write_file("hash", "  .A  .B\n.C  #   *\n  .   .\n")
    expect run_command("hash")
      == refusal("hash: line 2, column 5: # starts a comment, which needs a line of its own")
  })
}

test "a map that has lost its last row isn't believed" with scenarios {
  with_maps(() => {
    write_file("cut.txt", "segments: 7\n  .A  .B\n.   .C  .\n")
    expect run_command("cut.txt") == refusal("cut.txt: the map says 7 segments, but has 5")
  })
}

test "ruled lines don't pull neighboring rows apart" with scenarios {
  message = "a blank line, a comment or a ruled line can't come between rows"
  with_maps(() => {
    write_file("ruled", ".A  *B\n  *C  .\n{"-------\n".repeat(each(2, 1))}*   *\n")
    expect run_command("ruled") == refusal("ruled: line 3, column 1: {message}")
  })
}

test "one map that doesn't fit stops the whole run" with scenarios {
  with_maps(() => {
    for (text, message) in [
      ("*A  .", "its marks leave the orientation ambiguous; show three that aren't in a line"),
      (".A  .B  .C", "no turn or flip lines its marks up with the first map's"),
      (".A  .Q", "mark Q isn't on the first map"),
      ("# rear\n{underside}   *", "line 4, column 11: the first map has no segment there"),
    ] {
      write_file("bad", text)
      expect run_command("top.txt bad underside.txt") == refusal("bad: {message}")
    }
  })
}

test "two swapped marks don't pass as a flip" with scenarios {
  with_maps(() => {
    write_file("over.txt", "face: front\n  .A  .B\n.   .C  .\n  .   .\n")
    write_file("under.txt", "face: rear\n  .A  .B\n*   .C  .\n  .   .\n")
    expect run_command("over.txt under.txt") == refusal(
      "under.txt: it and over.txt state different faces, but their marks aren't mirror images"
    )
  })
}

test "a face is held against the earliest map that states one" with scenarios {
  with_maps(() => {
    write_file("layout.txt", "  .A  .B\n.   .C  .\n  .   .\n")
    write_file("east.txt", "face: rear\n  .B  .A\n*   .C  .\n  .   .\n")
    write_file("west.txt", "face: rear\n  .A  .B\n*   .C  .\n  .   .\n")
    expect run_command("layout.txt east.txt west.txt")
      == refusal("west.txt: it and east.txt state the same face, but their marks are mirror images")
  })
}

test "maps with true faces and counts get the usual report" with scenarios {
  expected = """
    Maps
      over.txt: as drawn
      under.txt: flipped

    Honeycomb, as drawn: 6 clean (.), 1 dirty (*), 0 not seen (?)

      .A  .B
    .   .C  *
      .   .

    Clean in over.txt, but dirty in another map: 1 segment
      (1,1)

    Cleaning batches

      .A  .B
    .   .C  1
      .   .

    Batch 1: 1 segment
      (1,1)

    """
  with_maps(() => {
    write_file(
      "over.txt",
      "  # From the platform, map #1.\nface: front\nsegments: 7\n\n  .A  .B\n.   .C  .\n  .   .\n",
    )
    write_file("under.txt", "segments:7\n-----\n  face:  rear \n  .B  .A\n*   .C  .\n  .   .\n")
    expect run_command("over.txt under.txt") == CommandResult { stdout: expected }
  })
}

test "a partial map gives its own count, and the first map needn't be a front view" with scenarios {
  expected = """
    Maps
      layout.txt: as drawn
      under.txt: as drawn
      over.txt: flipped

    Honeycomb, as drawn: 6 clean (.), 1 dirty (*), 0 not seen (?)

      .B  .A
    *   .C  .
      .   .

    Cleaning batches

      .B  .A
    1   .C  .
      .   .

    Batch 1: 1 segment
      (-2,1)

    """
  with_maps(() => {
    write_file("layout.txt", "  .B  .A\n?   .C  .\n  .   .\n")
    write_file("under.txt", "face: rear\nsegments: 4\n  .B  .A\n*   ?C  -\n")
    write_file("over.txt", "face: front\n  .A  .B\n.   .C  *\n")
    expect run_command("layout.txt under.txt over.txt") == CommandResult { stdout: expected }
  })
}

test "a face doesn't settle ambiguous marks" with scenarios {
  with_maps(() => {
    write_file("over.txt", "face: front\n  .A  .B\n.   .C  .\n  .   .\n")
    write_file("under.txt", "face: rear\n  .B  .A\n*   .   .\n  .   .\n")
    expect run_command("over.txt under.txt") == refusal(
      "under.txt: its marks leave the orientation ambiguous; show three that aren't in a line"
    )
  })
}

test "a map may have a byte order mark, CR LF, a ruled line and a row of gaps" with scenarios {
  expected = """
    Maps
      gaps.txt: as drawn

    Honeycomb, as drawn: 5 clean (.), 0 dirty (*), 1 not seen (?)

    .A  .B
      .C  ?
    -
      .   .

    Not seen in any map: 1 segment
      (1,1)

    No segment is due for cleaning.

    """
  with_maps(() => {
    rows = ".A  .B\r\n  .C  ?\r\n-   -\r\n  .   .\r\n\r\n"
    write_file("gaps.txt", "\u{feff}# Mañana\r\n-----\r\nsegments: 006\r\n{rows}")
    expect run_command("gaps.txt") == CommandResult { stdout: expected }
  })
}

test "a segment that the first map lacks is refused, even if it wasn't seen" with scenarios {
  with_maps(() => {
    write_file("over.txt", "  .A  .B\n.   .C  *\n  .   .\n")
    write_file("under.txt", "# From underneath\n  .B  .A  ?\n*   .C  .\n")
    expect run_command("over.txt under.txt")
      == refusal("under.txt: line 2, column 11: the first map has no segment there")
  })
}

test "marks in a line can be ambiguous, even on the only map" with scenarios {
  with_maps(() => {
    write_file("line.txt", ".A  .B  .C\n  *\n")
    expect run_command("line.txt") == refusal(
      "line.txt: its marks leave the orientation ambiguous; show three that aren't in a line"
    )
  })
}
