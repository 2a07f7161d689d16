# Honeycomb Mirror Map Reader

`honeycomb` reads text maps of a telescope's hexagonal mirror segments, made from any side and from
above or below. It lines them up by their reference marks, merges the readings, and prints the updated
honeycomb with cleaning batches that never remove two neighboring segments together.

    stet build -o tmp/honeycomb
    tmp/honeycomb examples/front.txt examples/rear.txt

That prints:

    Maps
      examples/front.txt: as drawn
      examples/rear.txt: flipped, then turned 120 degrees clockwise

    Honeycomb, as drawn: 27 clean (.), 9 dirty (*), 0 not seen (?)

          .   .A  .   *
        .   .   *   *   .
      .   *   .   .   .   .
    .   .   .       .   .   .B
      .   .   .   .   *   .
        *C  *   .   *   *
          .   .   .   .

    Clean in examples/rear.txt, but dirty in another map: 1 segment
      (2,0)

    Cleaning batches

          .   .A  .   3
        .   .   3   1   .
      .   3   .   .   .   .
    .   .   .       .   .   .B
      .   .   .   .   3   .
        1C  2   .   1   2
          .   .   .   .

    Batch 1: 3 segments
      (1,1) (-4,5) (-1,5)
    Batch 2: 2 segments
      (-3,5) (0,5)
    Batch 3: 4 segments
      (2,0) (0,1) (-2,2) (0,4)

The pictures are drawn as the first map is. For a crew that stands elsewhere, `--flip` swaps left and
right, and `--turn N` then turns them clockwise by N times sixty degrees.

Coordinates `(q,r)` start at the mark that's first in the alphabet. In the first map, q counts steps to
the right, and r counts steps down and to the right. The options don't change them.

The exit code is 1 if a map is refused, and then nothing is printed but the reason. It's 2 for a wrong
command line, a file that can't be read or output that can't be written.

## Writing a map

    # From underneath, by the east stairs. The far rows were out of sight.
          .   *   .   .B
        .   *   *   .   .
      .   .   .   .   .   .
    .   *   .   -   .   *   .
      *C  .   .   .   *   .
        ?   ?   ?   .   .A

- A segment is `.` if it's clean, `*` if it's dirty and so due for cleaning, or `?` if it wasn't seen.
  Where there's no segment, write `-` or leave a space. `#` starts a comment.
- Segments are 4 columns apart, and each row is staggered by 2 from the one above. Use spaces, not tabs.
- A capital letter right after a segment is a reference mark. The marks alone tell which way round a map
  is, so they have to fit in exactly one way. Three that aren't in a line are always enough.
- The first map shows every segment and every mark. Later maps may show just a part.
- If maps disagree, dirty wins, and the report says where.

## What's proved, and what's tested

Proved, for every run that finishes:

- Six turns of sixty degrees, or two identical flips about any axis, restore a map exactly. No turn or
  flip changes which segments are neighbors.
- A map is merged only if exactly one way of turning, flipping and sliding it puts its marks on the
  mirror's. The search for that way always finds it if there's just one.
- A segment is dirty exactly if some map shows it dirty. It's clean exactly if some map shows it clean
  and none shows it dirty.
- Every dirty segment is in exactly one batch, with none of its neighbors. No other segment is in any,
  and there are at most three batches.

Only tested:

- Reading and drawing the text, taking the mirror's outline and marks from the first map, and printing
  the report and the reasons for a refusal.
- That a map which lines up is then accepted, unless it has a segment that the mirror lacks.
- That no plan has fewer batches.
- That the side from which a later map was made doesn't change the honeycomb or the batches. Whole runs
  are compared with a separate model for this.
- That nothing crashes, on mirrors of up to a million segments.
