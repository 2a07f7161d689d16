// The batches that --spares gives.

import server/scenarios { CommandResult, run_command, write_file }
import ./helpers { with_maps }

test "--spares limits each batch" with scenarios {
  expected = """
    Maps
      front.txt: as drawn
      rear.txt: flipped, then turned 120 degrees clockwise

    Honeycomb, as drawn: 27 clean (.), 9 dirty (*), 0 not seen (?)

          .   .A  .   *
        .   .   *   *   .
      .   *   .   .   .   .
    .   .   .       .   .   .B
      .   .   .   .   *   .
        *C  *   .   *   *
          .   .   .   .

    Clean in rear.txt, but dirty in another map: 1 segment
      (2,0)

    Cleaning batches

          .   .A  .   3
        .   .   4   1   .
      .   4   .   .   .   .
    .   .   .       .   .   .B
      .   .   .   .   5   .
        1C  2   .   2   3
          .   .   .   .

    Batch 1: 2 segments
      (1,1) (-4,5)
    Batch 2: 2 segments
      (-3,5) (-1,5)
    Batch 3: 2 segments
      (2,0) (0,5)
    Batch 4: 2 segments
      (0,1) (-2,2)
    Batch 5: 1 segment
      (0,4)

    """
  with_maps(() => {
    expect run_command("--spares 2 front.txt rear.txt") == CommandResult { stdout: expected }
  })
}

test "a batch's number moves no other segment, and is a + from 100 on" with scenarios {
  with_maps(() => {
    // The three colors take turns along a row, and this one has 34 of each.
    write_file("row.txt", "*A  {"*   ".repeat(91)}*B  *   *   *C  {"*   ".repeat(6)}\n  .D\n")
    report = run_command("row.txt --spares 1").stdout
    expect report.contains("\n1A  35  69  2   36  70  ")
    expect report.contains("  31  65  99B 32  66  +C  33  67  +   34  68  +\n  .D\n")
    expect report.ends_with("Batch 102: 1 segment\n  (101,0)\n")
  })
}

test "a batch takes all that it can, however few that leaves for the next" with scenarios {
  expected = """
    Maps
      row.txt: as drawn

    Honeycomb, as drawn: 10 clean (.), 10 dirty (*), 0 not seen (?)

    *A  .B  *   .   *   .   *   .   *   .   *   .   *   .   *   .   *   .   *
      .C

    Cleaning batches

    1A  .B  1   .   1   .   1   .   1   .   1   .   1   .   2   .   1   .   1
      .C

    Batch 1: 9 segments
      (0,0) (2,0) (4,0) (6,0) (8,0) (10,0) (12,0) (16,0)
      (18,0)
    Batch 2: 1 segment
      (14,0)

    """
  with_maps(() => {
    write_file("row.txt", "*A  .B  {"*   .   ".repeat(8)}*\n  .C\n")
    expect run_command("row.txt --spares +09") == CommandResult { stdout: expected }
  })
}
