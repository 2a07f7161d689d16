// The report's pictures and lists of segments, in each view.

import server/scenarios { CommandResult, run_command, write_file }
import ./helpers { with_maps }

test "a front and a rear view are merged, and their dirty segments batched" with scenarios {
  expected = """
    Maps
      top.txt: as drawn
      underside.txt: flipped, then turned 300 degrees clockwise

    Honeycomb, as drawn: 4 clean (.), 3 dirty (*), 0 not seen (?)

      .A  *
    .   *   .B
      *C  .

    Clean in underside.txt, but dirty in another map: 1 segment
      (1,0)

    Cleaning batches

      .A  1
    .   2   .B
      1C  .

    Batch 1: 2 segments
      (1,0) (-1,2)
    Batch 2: 1 segment
      (0,1)

    """
  with_maps(() => {
    expect run_command("top.txt underside.txt") == CommandResult { stdout: expected }
  })
}

test "a segment that nobody saw is listed, and isn't due" with scenarios {
  with_maps(() => {
    write_file("quiet", ".A  .B\n  .C  ?\n")
    expect run_command("quiet").stdout
      .ends_with("Not seen in any map: 1 segment\n  (1,1)\n\nNo segment is due for cleaning.\n")
  })
}

test "--flip and --turn draw the honeycomb from another side" with scenarios {
  with_maps(() => {
    expect run_command("top.txt").stdout.contains("  .A  *\n.   ?   .B\n  *C  .\n")
    expect run_command("top.txt --flip").stdout.contains("  *   .A\n.B  ?   .\n  .   *C\n")
    expect run_command("top.txt --turn 1").stdout.contains("  .   .A\n*C  ?   *\n  .   .B\n")
    expect run_command("top.txt --flip --turn 3").stdout.contains("  *C  .\n.   ?   .B\n  .A  *\n")
  })
}

test "another side changes the picture of the batches, but not their coordinates" with scenarios {
  with_maps(() => {
    expect run_command("top.txt underside.txt --turn 1").stdout.ends_with(
      "  .   .A\n1C  2   1\n  .   .B\n\n"
        + "Batch 1: 2 segments\n  (1,0) (-1,2)\nBatch 2: 1 segment\n  (0,1)\n"
    )
  })
}

// Worked out by hand, since the model in model.tests could share a misreading with the program.
test "long lists wrap after eight, and keep their coordinates in a flipped view" with scenarios {
  expected = """
    Honeycomb, flipped: 1 clean (.), 10 dirty (*), 9 not seen (?)

      *   *   *   *   *   *   *   *   *B  *A
    ?   ?   ?   ?   ?   ?   ?   ?   ?   .C

    Clean in west, but dirty in another map: 1 segment
      (0,0)
    Clean in below, but dirty in another map: 9 segments
      (1,0) (2,0) (3,0) (4,0) (5,0) (6,0) (7,0) (8,0)
      (9,0)
    Not seen in any map: 9 segments
      (1,1) (2,1) (3,1) (4,1) (5,1) (6,1) (7,1) (8,1)
      (9,1)

    Cleaning batches

      2   1   2   1   2   1   2   1   2B  1A
    ?   ?   ?   ?   ?   ?   ?   ?   ?   .C

    Batch 1: 5 segments
      (0,0) (2,0) (4,0) (6,0) (8,0)
    Batch 2: 5 segments
      (1,0) (3,0) (5,0) (7,0) (9,0)

    """
  with_maps(() => {
    write_file("west", ".A  *B{"  * ".repeat(8)}\n  ?C{"  ? ".repeat(9)}\n")
    write_file("below", "{".   ".repeat(8)}.B  *A\n{" ".repeat(34)}.C\n")
    expect run_command("west below --flip").stdout.cut_text("\n\n").1 == expected
  })
}

test "the coordinates start at the mark that's first in the alphabet" with scenarios {
  expected = """
    Maps
      over.txt: as drawn
      under.txt: flipped

    Honeycomb, as drawn: 4 clean (.), 2 dirty (*), 0 not seen (?)

    .M  .   *
      *   .   .K

    Cleaning batches

    .M  .   1
      1   .   .K

    Batch 1: 2 segments
      (0,-1) (-2,0)

    """
  with_maps(() => {
    write_file("over.txt", ".M  .   ?\n  *   .   .K\n")
    write_file("under.txt", "  *   .   .M\n.K  ?   ?\n")
    expect run_command("over.txt under.txt") == CommandResult { stdout: expected }
  })
}
