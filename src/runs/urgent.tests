// What --urgent does to the batches and the report.

import server/scenarios { CommandResult, run_command, write_file }
import ./helpers { oily, with_maps }

test "an urgent segment starts batch 1, and another fills it" with scenarios {
  expected = """
    Maps
      oily.txt: as drawn

    Honeycomb, as drawn: 3 clean (.), 6 dirty (*), 1 not seen (?)

      *A  .   *
    .   *   .   *B
      *C  ?   *

    Not seen in any map: 1 segment
      (0,2)

    Cleaning batches

      1A  .   3
    .   3   .   2B
      2C  ?   1

    Batch 1: 2 segments
      (0,0) (1,2)
    Batch 2: 2 segments
      (2,1) (-1,2)
    Batch 3: 2 segments
      (2,0) (0,1)

    """
  with_maps(() => {
    write_file("oil.txt", "(1,2)\n")
    expect run_command("oily.txt --spares 2 --urgent oil.txt") == CommandResult { stdout: expected }
  })
}

test "without --spares, the others take their turns with no limit on size" with scenarios {
  expected = """
    Maps
      oily.txt: as drawn

    Honeycomb, as drawn: 3 clean (.), 6 dirty (*), 1 not seen (?)

      *A  .   *
    .   *   .   *B
      *C  ?   *

    Not seen in any map: 1 segment
      (0,2)

    Cleaning batches

      2A  .   2
    .   1   .   1B
      2C  ?   2

    Batch 1: 2 segments
      (0,1) (2,1)
    Batch 2: 4 segments
      (0,0) (2,0) (-1,2) (1,2)

    """
  with_maps(() => {
    write_file("oil.txt", "# Oil from the crane\r\n(2,1) (0,1)\r\n\r\n(2,1)\r\n")
    expect run_command("oily.txt --urgent oil.txt") == CommandResult { stdout: expected }
  })
}

test "an entry that's clean is listed, and doesn't become due" with scenarios {
  expected = """
    Maps
      oily.txt: as drawn

    Honeycomb, flipped: 3 clean (.), 6 dirty (*), 1 not seen (?)

      *   .   *A
    *B  .   *   .
      *   ?   *C

    Not seen in any map: 1 segment
      (0,2)
    Urgent, but not due: 1 segment
      (1,0)

    Cleaning batches

      3   .   1A
    2B  .   2   .
      3   ?   1C

    Batch 1: 2 segments
      (0,0) (-1,2)
    Batch 2: 2 segments
      (0,1) (2,1)
    Batch 3: 2 segments
      (2,0) (1,2)

    """
  with_maps(() => {
    write_file("oil.txt", "(1,0)\n")
    expect run_command("oily.txt --spares 2 --urgent oil.txt --flip")
      == CommandResult { stdout: expected }
  })
}

test "a list outlasts a log, and gives a saved map the same batches" with scenarios {
  first_day = """
    Maps
      oily.txt: as drawn

    Honeycomb, as drawn: 4 clean (.), 5 dirty (*), 1 not seen (?)

      *A  .   *
    .   *   .   *B
      *C  ?   .

    Cleaned since the maps were made: 1 segment
      (1,2)
    Not seen in any map: 1 segment
      (0,2)
    Urgent, but not due: 2 segments
      (0,2) (1,2)

    Cleaning batches

      2A  .   2
    .   1   .   1B
      2C  ?   .

    Batch 1: 2 segments
      (0,1) (2,1)
    Batch 2: 3 segments
      (0,0) (2,0) (-1,2)

    """
  next_day = """
    Maps
      next.txt: as drawn

    Honeycomb, as drawn: 4 clean (.), 5 dirty (*), 1 not seen (?)

      *A  .   *
    .   *   .   *B
      *C  ?   .

    Not seen in any map: 1 segment
      (0,2)
    Urgent, but not due: 2 segments
      (0,2) (1,2)

    Cleaning batches

      2A  .   2
    .   1   .   1B
      2C  ?   .

    Batch 1: 2 segments
      (0,1) (2,1)
    Batch 2: 3 segments
      (0,0) (2,0) (-1,2)

    """
  with_maps(() => {
    write_file("oil.txt", "(1,2) (0,1) (0,2)\n")
    write_file("day.log", "(1,2)\n")
    expect run_command("oily.txt --spares 3 --cleaned day.log --urgent oil.txt --save next.txt")
      == CommandResult { stdout: first_day }
    expect run_command("next.txt --spares 3 --urgent oil.txt") == CommandResult { stdout: next_day }
  })
}

test "an urgent segment waits for an urgent neighbor, whichever is listed first" with scenarios {
  with_maps(() => {
    write_file("oil.txt", each("(2,1) (1,2)", "(1,2) (2,1)"))
    expect run_command("oily.txt --urgent oil.txt").stdout.ends_with(
      "Batch 1: 3 segments\n  (0,0) (2,1) (-1,2)\nBatch 2: 3 segments\n  (2,0) (0,1) (1,2)\n"
    )
  })
}

test "urgent segments never take more spares than there are" with scenarios {
  with_maps(() => {
    write_file("oil.txt", "(2,0) (0,1) (1,2)")
    expect run_command("oily.txt --urgent oil.txt --spares 2").stdout.ends_with(
      "Batch 1: 2 segments\n  (2,0) (0,1)\nBatch 2: 2 segments\n  (0,0) (1,2)\n"
        + "Batch 3: 2 segments\n  (2,1) (-1,2)\n"
    )
  })
}

test "a list costs an extra batch only while one of its segments is due" with scenarios {
  with_maps(() => {
    write_file("oil.txt", each("", "(0,1)"))
    write_file("row.txt", "*A  *B  *   *\n  .C\n")
    expect run_command("row.txt --urgent oil.txt").stdout
      .ends_with("Batch 1: 2 segments\n  (0,0) (2,0)\nBatch 2: 2 segments\n  (1,0) (3,0)\n")
    write_file("oil.txt", "(0,0)")
    expect run_command("row.txt --urgent oil.txt").stdout.ends_with(
      "Batch 1: 2 segments\n  (0,0) (3,0)\nBatch 2: 1 segment\n  (1,0)\n"
        + "Batch 3: 1 segment\n  (2,0)\n"
    )
  })
}

test "the segments of two lists all start batch 1" with scenarios {
  expected = """
    Maps
      oily.txt: as drawn

    Honeycomb, as drawn: 3 clean (.), 6 dirty (*), 1 not seen (?)

      *A  .   *
    .   *   .   *B
      *C  ?   *

    Not seen in any map: 1 segment
      (0,2)

    Cleaning batches

      2A  .   1
    .   3   .   3B
      2C  ?   1

    Batch 1: 2 segments
      (2,0) (1,2)
    Batch 2: 2 segments
      (0,0) (-1,2)
    Batch 3: 2 segments
      (0,1) (2,1)

    """
  with_maps(() => {
    write_file("oil.txt", "(1,2)\n")
    write_file("more.txt", "(2,0)\n")
    expect run_command("oily.txt --spares 2 --urgent oil.txt --urgent more.txt")
      == CommandResult { stdout: expected }
  })
}

test "an urgent segment that misses batch 1 is listed as waiting" with scenarios {
  expected = """
    Maps
      oily.txt: as drawn

    Honeycomb, as drawn: 3 clean (.), 6 dirty (*), 1 not seen (?)

      *A  .   *
    .   *   .   *B
      *C  ?   *

    Not seen in any map: 1 segment
      (0,2)
    Urgent, but waits for batch 2: 1 segment
      (0,1)

    Cleaning batches

      1A  .   2
    .   2   .   1B
      1C  ?   2

    Batch 1: 3 segments
      (0,0) (2,1) (-1,2)
    Batch 2: 3 segments
      (2,0) (0,1) (1,2)

    """
  with_maps(() => {
    write_file("oil.txt", "(0,0) (0,1)\n")
    expect run_command("oily.txt --urgent oil.txt") == CommandResult { stdout: expected }
  })
}

test "a list that's all comment is accepted, and is said to have no entries" with scenarios {
  expected = """
    Maps
      seen.txt: as drawn

    Honeycomb, as drawn: 4 clean (.), 6 dirty (*), 0 not seen (?)

      *A  .   *
    .   *   .   *B
      *C  .   *

    The urgent list oil.txt has no entries.

    Cleaning batches

      1A  .   3
    .   2   .   2B
      1C  .   3

    Batch 1: 2 segments
      (0,0) (-1,2)
    Batch 2: 2 segments
      (0,1) (2,1)
    Batch 3: 2 segments
      (2,0) (1,2)

    """
  with_maps(() => {
    write_file("oil.txt", "# Oil from the crane: (1,2)\n")
    write_file("seen.txt", oily.replace("?", "."))
    expect run_command("seen.txt --spares 2 --urgent oil.txt") == CommandResult { stdout: expected }
  })
}

test "those that wait come first, then those that aren't due, then empty lists" with scenarios {
  expected = """
    Maps
      oily.txt: as drawn

    Honeycomb, flipped: 3 clean (.), 6 dirty (*), 1 not seen (?)

      *   .   *A
    *B  .   *   .
      *   ?   *C

    Not seen in any map: 1 segment
      (0,2)
    Urgent, but waits for batch 2: 2 segments
      (2,0) (0,1)
    Urgent, but waits for batch 3: 1 segment
      (1,2)
    Urgent, but not due: 1 segment
      (1,0)
    The urgent list none.txt has no entries.

    Cleaning batches

      2   .   1A
    1B  .   2   .
      3   ?   3C

    Batch 1: 2 segments
      (0,0) (2,1)
    Batch 2: 2 segments
      (2,0) (0,1)
    Batch 3: 2 segments
      (-1,2) (1,2)

    """
  with_maps(() => {
    write_file("oil.txt", "(1,2) (0,1) (1,0)\n")
    write_file("none.txt", "")
    write_file("more.txt", "(2,0) (2,1) (0,0) (0,1)\n")
    lists = "--urgent none.txt --urgent oil.txt --urgent more.txt"
    expect run_command("oily.txt --spares 2 {lists} --flip") == CommandResult { stdout: expected }
  })
}

test "an empty list's name is shown as a map's is, even if nothing is due" with scenarios {
  with_maps(() => {
    name = each("grúa", "a\u{1b}[2Jb")
    write_file("{name}.map", oily.replace("*", "."))
    write_file(name, "\u{feff}\r\n")
    report = run_command("{name}.map --urgent {name}").stdout
    shown = report.lines()[1].trim_start().trim_suffix(".map: as drawn")
    expect not report.contains("\u{1b}")
    expect report.ends_with(
      "\nThe urgent list {shown} has no entries.\n\nNo segment is due for cleaning.\n"
    )
  })
}

test "a list with no segment due leaves the fewest batches" with scenarios {
  expected = """
    Maps
      row.txt: as drawn

    Honeycomb, as drawn: 1 clean (.), 4 dirty (*), 0 not seen (?)

    *A  *B  *   *
      .C

    Urgent, but not due: 1 segment
      (0,1)

    Cleaning batches

    1A  2B  1   2
      .C

    Batch 1: 2 segments
      (0,0) (2,0)
    Batch 2: 2 segments
      (1,0) (3,0)

    """
  with_maps(() => {
    write_file("row.txt", "*A  *B  *   *\n  .C\n")
    write_file("oil.txt", "(0,1)\n")
    expect run_command("row.txt --urgent oil.txt") == CommandResult { stdout: expected }
  })
}
