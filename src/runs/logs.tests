// What --cleaned does to a run, and why a log is refused.

import server/scenarios { CommandResult, read_file, run_command, write_file }
import ./helpers { file_error, refusal, with_maps }

test "a logged segment is clean, and is listed ahead of those that weren't seen" with scenarios {
  expected = """
    Maps
      m.txt: as drawn

    Honeycomb, as drawn: 1 clean (.), 12 dirty (*), 1 not seen (?)

      *A  .   *B
    *   *   *   *
      *   ?   *
    *   *C  *   *

    Cleaned since the maps were made: 1 segment
      (1,0)
    Not seen in any map: 1 segment
      (0,2)

    Cleaning batches

      1A  .   9B
    5   10  2   6
      3   ?   11
    7   12C 4   8

    Batch 1: 1 segment
      (0,0)
    Batch 2: 1 segment
      (1,1)
    Batch 3: 1 segment
      (-1,2)
    Batch 4: 1 segment
      (0,3)
    Batch 5: 1 segment
      (-1,1)
    Batch 6: 1 segment
      (2,1)
    Batch 7: 1 segment
      (-2,3)
    Batch 8: 1 segment
      (1,3)
    Batch 9: 1 segment
      (2,0)
    Batch 10: 1 segment
      (0,1)
    Batch 11: 1 segment
      (1,2)
    Batch 12: 1 segment
      (-1,3)

    """
  with_maps(() => {
    write_file("m.txt", "  *A  *   *B\n*   *   *   *\n  *   ?   *\n*   *C  *   *\n")
    write_file("log.txt", "(1,0)")
    expect run_command("--spares 1 --cleaned log.txt m.txt") == CommandResult { stdout: expected }
  })
}

test "an empty log changes nothing, and a full one leaves nothing due" with scenarios {
  with_maps(() => {
    write_file("log.txt", "")
    expect run_command("--cleaned log.txt front.txt rear.txt") == run_command("front.txt rear.txt")
    write_file("log.txt", "(-1,1) (1,0)")
    expect run_command("--cleaned log.txt small.txt").stdout.ends_with(
      "were made: 2 segments\n  (1,0) (-1,1)\n"
        + "Not seen in any map: 1 segment\n  (1,1)\n\nNo segment is due for cleaning.\n"
    )
  })
}

test "a log is refused at the line of its first fault" with scenarios {
  with_maps(() => {
    for (log, message) in [
      ("(1,0)\n(1,1)\n(9,9)\n", "line 2: (1,1) is not due for cleaning"),
      ("(9,9) (1,1)\n", "line 1: the mirror has no segment at (9,9)"),
      (
        "# Monday\n(1,0)\n(-1, 1)\n",
        "line 3: expected entries as the report prints them, such as (-1,2)",
      ),
    ] {
      write_file("log.txt", log)
      expect run_command("--cleaned log.txt small.txt") == refusal("log.txt: {message}")
    }
  })
}

test "a log that can't be read exits with 2" with scenarios {
  with_maps(() => {
    expect run_command("--cleaned none small.txt") == file_error("none: no such file or folder")
  })
}

test "every log counts, and a segment that's in two counts once" with scenarios {
  expected = """
    Maps
      oily.txt: as drawn

    Honeycomb, as drawn: 7 clean (.), 2 dirty (*), 1 not seen (?)

      .A  .   *
    .   .   .   .B
      .C  ?   *

    Cleaned since the maps were made: 4 segments
      (0,0) (0,1) (2,1) (-1,2)
    Not seen in any map: 1 segment
      (0,2)

    Cleaning batches

      .A  .   1
    .   .   .   .B
      .C  ?   1

    Batch 1: 2 segments
      (2,0) (1,2)

    """
  with_maps(() => {
    write_file("mon.log", "(0,0) (-1,2)")
    write_file("tue.log", "# Tuesday\n(0,1) (2,1) (0,0)\n")
    write_file("none.log", "")
    logs = "--cleaned mon.log --cleaned tue.log --cleaned none.log"
    expect run_command("oily.txt --spares 1 --spares 2 {logs} --save next.txt")
      == CommandResult { stdout: expected }
    expect read_file("next.txt") == "segments: 10\n  .A  .   *\n.   .   .   .B\n  .C  ?   *\n"
  })
}

test "an old log hides new oil, but a map that's saved from it doesn't" with scenarios {
  expected = """
    Maps
      next.txt: as drawn
      wed.txt: as drawn

    Honeycomb, as drawn: 7 clean (.), 3 dirty (*), 0 not seen (?)

      .A  .   *
    .   .   .   *B
      .C  .   *

    Clean in next.txt, but dirty in another map: 1 segment
      (2,1)

    Cleaning batches

      .A  .   2
    .   .   .   1B
      .C  .   2

    Batch 1: 1 segment
      (2,1)
    Batch 2: 2 segments
      (2,0) (1,2)

    """
  with_maps(() => {
    write_file("old.log", "(0,0) (-1,2) (0,1) (2,1)\n")
    write_file("wed.txt", "  .A  .   *\n.   .   .   *B\n  .C  .   *\n")
    write_file("oil.txt", "(2,1)\n")
    expect run_command("oily.txt wed.txt --cleaned old.log --urgent oil.txt").stdout
      .contains("Urgent, but not due: 1 segment\n  (2,1)\n")

    expect run_command("oily.txt --cleaned old.log --save next.txt").exit_code == 0
    expect run_command("next.txt wed.txt --spares 2 --urgent oil.txt")
      == CommandResult { stdout: expected }
  })
}
