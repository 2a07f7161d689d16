// Whole runs with the options for working a day at a time.

import server/scenarios { CommandResult, read_file, run_command, write_file }
import ./helpers { file_error, refusal, small, with_maps }

test "--spares limits each batch" with scenarios {
  expected = """
    Maps
      front.txt: as drawn
      rear.txt: flipped, then turned 120 degrees clockwise

    Honeycomb, as drawn: 27 clean (.), 9 dirty (*), 0 not seen (?)

          .   .A  .   *
        .   .   *   *   .
      .   *   .   .   .   .
    .   .   .       .   .   .B
      .   .   .   .   *   .
        *C  *   .   *   *
          .   .   .   .

    Clean in rear.txt, but dirty in another map: 1 segment
      (2,0)

    Cleaning batches

          .   .A  .   3
        .   .   4   1   .
      .   4   .   .   .   .
    .   .   .       .   .   .B
      .   .   .   .   5   .
        1C  2   .   2   3
          .   .   .   .

    Batch 1: 2 segments
      (1,1) (-4,5)
    Batch 2: 2 segments
      (-3,5) (-1,5)
    Batch 3: 2 segments
      (2,0) (0,5)
    Batch 4: 2 segments
      (0,1) (-2,2)
    Batch 5: 1 segment
      (0,4)

    """
  with_maps(() => {
    expect run_command("--spares 2 front.txt rear.txt") == CommandResult { stdout: expected }
  })
}

test "a batch's number moves no other segment, and is a + from 100 on" with scenarios {
  with_maps(() => {
    // The three colors take turns along a row, and this one has 34 of each.
    write_file("row.txt", "*A  {"*   ".repeat(91)}*B  *   *   *C  {"*   ".repeat(6)}\n  .D\n")
    report = run_command("row.txt --spares 1").stdout
    expect report.contains("\n1A  35  69  2   36  70  ")
    expect report.contains("  31  65  99B 32  66  +C  33  67  +   34  68  +\n  .D\n")
    expect report.ends_with("Batch 102: 1 segment\n  (101,0)\n")
  })
}

test "a logged segment is clean, and is listed ahead of those that weren't seen" with scenarios {
  expected = """
    Maps
      m.txt: as drawn

    Honeycomb, as drawn: 1 clean (.), 12 dirty (*), 1 not seen (?)

      *A  .   *B
    *   *   *   *
      *   ?   *
    *   *C  *   *

    Cleaned since the maps were made: 1 segment
      (1,0)
    Not seen in any map: 1 segment
      (0,2)

    Cleaning batches

      1A  .   9B
    5   10  2   6
      3   ?   11
    7   12C 4   8

    Batch 1: 1 segment
      (0,0)
    Batch 2: 1 segment
      (1,1)
    Batch 3: 1 segment
      (-1,2)
    Batch 4: 1 segment
      (0,3)
    Batch 5: 1 segment
      (-1,1)
    Batch 6: 1 segment
      (2,1)
    Batch 7: 1 segment
      (-2,3)
    Batch 8: 1 segment
      (1,3)
    Batch 9: 1 segment
      (2,0)
    Batch 10: 1 segment
      (0,1)
    Batch 11: 1 segment
      (1,2)
    Batch 12: 1 segment
      (-1,3)

    """
  with_maps(() => {
    write_file("m.txt", "  *A  *   *B\n*   *   *   *\n  *   ?   *\n*   *C  *   *\n")
    write_file("log.txt", "(1,0)")
    expect run_command("--spares 1 --cleaned log.txt m.txt") == CommandResult { stdout: expected }
  })
}

test "an empty log changes nothing, and a full one leaves nothing due" with scenarios {
  with_maps(() => {
    write_file("log.txt", "")
    expect run_command("--cleaned log.txt front.txt rear.txt") == run_command("front.txt rear.txt")
    write_file("log.txt", "(-1,1) (1,0)")
    expect run_command("--cleaned log.txt small.txt").stdout.ends_with(
      "were made: 2 segments\n  (1,0) (-1,1)\n"
        + "Not seen in any map: 1 segment\n  (1,1)\n\nNo segment is due for cleaning.\n"
    )
  })
}

test "a log is refused at the line of its first fault" with scenarios {
  with_maps(() => {
    for (log, message) in [
      ("(1,0)\n(1,1)\n(9,9)\n", "line 2: (1,1) is not due for cleaning"),
      ("(9,9) (1,1)\n", "line 1: the mirror has no segment at (9,9)"),
      (
        "# Monday\n(1,0)\n(-1, 1)\n",
        "line 3: expected entries as the report prints them, such as (-1,2)",
      ),
    ] {
      write_file("log.txt", log)
      expect run_command("--cleaned log.txt small.txt") == refusal("log.txt: {message}")
    }
  })
}

test "a log that can't be read exits with 2" with scenarios {
  with_maps(() => {
    expect run_command("--cleaned none small.txt") == file_error("none: no such file or folder")
  })
}

test "a saved map carries the work on to the next day, whatever the view" with scenarios {
  first_day = """
    Maps
      front.txt: as drawn
      rear.txt: flipped, then turned 120 degrees clockwise

    Honeycomb, flipped, then turned 60 degrees clockwise: 30 clean (.), 6 dirty (*), 0 not seen (?)

          .B  .   .   .
        .   .   .   .   .
      *   *   .   .   *   .A
    .   *   .       .   .   .
      .   .   .   .   *   .
        .   *   .   .   .
          .   .C  .   .

    Cleaned since the maps were made: 3 segments
      (2,0) (1,1) (-4,5)

    Cleaning batches

          .B  .   .   .
        .   .   .   .   .
      2   3   .   .   2   .A
    .   1   .       .   .   .
      .   .   .   .   3   .
        .   1   .   .   .
          .   .C  .   .

    Batch 1: 2 segments
      (-3,5) (-1,5)
    Batch 2: 2 segments
      (0,1) (0,5)
    Batch 3: 2 segments
      (-2,2) (0,4)

    """
  saved = """
    face: front
    segments: 36
          .   .A  .   .
        .   .   *   .   .
      .   *   .   .   .   .
    .   .   .       .   .   .B
      .   .   .   .   *   .
        .C  *   .   *   *
          .   .   .   .

    """
  next_day = """
    Maps
      next.txt: as drawn

    Honeycomb, as drawn: 30 clean (.), 6 dirty (*), 0 not seen (?)

          .   .A  .   .
        .   .   *   .   .
      .   *   .   .   .   .
    .   .   .       .   .   .B
      .   .   .   .   *   .
        .C  *   .   *   *
          .   .   .   .

    Cleaning batches

          .   .A  .   .
        .   .   2   .   .
      .   3   .   .   .   .
    .   .   .       .   .   .B
      .   .   .   .   3   .
        .C  1   .   1   2
          .   .   .   .

    Batch 1: 2 segments
      (-3,5) (-1,5)
    Batch 2: 2 segments
      (0,1) (0,5)
    Batch 3: 2 segments
      (-2,2) (0,4)

    """
  with_maps(() => {
    write_file("log.txt", "# Monday\n  (1,1) (-4,5)\n\n# Tuesday\n(2,0)\t(1,1)\r\n")
    options = "--spares 2 --cleaned log.txt --save next.txt --flip --turn 1"
    expect run_command("{options} front.txt rear.txt") == CommandResult { stdout: first_day }
    expect read_file("next.txt") == saved
    expect run_command("--save next.txt front.txt") == file_error("next.txt: it already exists")
    expect run_command("--spares 2 next.txt") == CommandResult { stdout: next_day }
  })
}

test "the saved face is the first map's, even if only a later map states one" with scenarios {
  mirrored = "  *B  .A\n?   .C  *\n"
  (first, later, saved) = each(
    ("", mirrored, ""),
    ("face: rear\n", mirrored, "face: rear\n"),
    ("", "face: rear\n{small}", "face: rear\n"),
    ("", "face: rear\n{mirrored}", "face: front\n"),
    ("", "face: front\n{mirrored}", "face: rear\n"),
  )
  with_maps(() => {
    write_file("first", first + small)
    write_file("later", later)
    expect run_command("--save next.txt first small.txt later").exit_code == 0
    expect read_file("next.txt") == "{saved}segments: 7\n{small}"
  })
}

test "saving replaces neither a map nor an empty log" with scenarios {
  with_maps(() => {
    write_file("log.txt", "")
    for name in ["small.txt", "log.txt"] {
      expect run_command("--save {name} --cleaned log.txt small.txt")
        == file_error("{name}: it already exists")
    }

    expect read_file("small.txt") == small and read_file("log.txt") == ""
  })
}

test "a full disk gives no report and no file" with scenarios {
  with_maps(() => {
    scenarios.main_host().edit_disk(disk => { disk.free_bytes = 20 })
    result = run_command("--save next.txt front.txt")
    expect result.exit_code == 2 and result.stdout == "" and result.stderr.contains("next.txt")
    expect read_file("next.txt") is none
  })
}

test "a kill, a power cut or a failing disk never leaves part of a map" with scenarios {
  with_maps(() => scenarios.check_all_or_nothing("--save next.txt front.txt"))
}

test "of two runs that save to one name at once, only one does" with scenarios {
  with_maps(
    () => scenarios.check_concurrent("--save next.txt front.txt", "--save next.txt small.txt")
  )
}

test "every log counts, and a segment that's in two counts once" with scenarios {
  expected = """
    Maps
      oily.txt: as drawn

    Honeycomb, as drawn: 7 clean (.), 2 dirty (*), 1 not seen (?)

      .A  .   *
    .   .   .   .B
      .C  ?   *

    Cleaned since the maps were made: 4 segments
      (0,0) (0,1) (2,1) (-1,2)
    Not seen in any map: 1 segment
      (0,2)

    Cleaning batches

      .A  .   1
    .   .   .   .B
      .C  ?   1

    Batch 1: 2 segments
      (2,0) (1,2)

    """
  with_maps(() => {
    write_file("mon.log", "(0,0) (-1,2)")
    write_file("tue.log", "# Tuesday\n(0,1) (2,1) (0,0)\n")
    write_file("none.log", "")
    logs = "--cleaned mon.log --cleaned tue.log --cleaned none.log"
    expect run_command("oily.txt --spares 1 --spares 2 {logs} --save next.txt")
      == CommandResult { stdout: expected }
    expect read_file("next.txt") == "segments: 10\n  .A  .   *\n.   .   .   .B\n  .C  ?   *\n"
  })
}

test "an old log hides new oil, but a map that's saved from it doesn't" with scenarios {
  expected = """
    Maps
      next.txt: as drawn
      wed.txt: as drawn

    Honeycomb, as drawn: 7 clean (.), 3 dirty (*), 0 not seen (?)

      .A  .   *
    .   .   .   *B
      .C  .   *

    Clean in next.txt, but dirty in another map: 1 segment
      (2,1)

    Cleaning batches

      .A  .   2
    .   .   .   1B
      .C  .   2

    Batch 1: 1 segment
      (2,1)
    Batch 2: 2 segments
      (2,0) (1,2)

    """
  with_maps(() => {
    write_file("old.log", "(0,0) (-1,2) (0,1) (2,1)\n")
    write_file("wed.txt", "  .A  .   *\n.   .   .   *B\n  .C  .   *\n")
    write_file("oil.txt", "(2,1)\n")
    expect run_command("oily.txt wed.txt --cleaned old.log --urgent oil.txt").stdout
      .contains("Urgent, but not due: 1 segment\n  (2,1)\n")

    expect run_command("oily.txt --cleaned old.log --save next.txt").exit_code == 0
    expect run_command("next.txt wed.txt --spares 2 --urgent oil.txt")
      == CommandResult { stdout: expected }
  })
}
