# Honeycomb Mirror Map Reader

`honeycomb` reads text maps of a telescope's hexagonal mirror segments, made from any side and from
above or below. It lines them up by their reference marks, merges the readings, and prints the updated
honeycomb with cleaning batches that never remove two neighboring segments together.

## Planning a cleaning

From the project's folder, build the program, and give it two crews' maps of the same mirror:

    stet build -o tmp/honeycomb
    tmp/honeycomb examples/front.txt examples/rear.txt

That prints:

    Maps
      examples/front.txt: as drawn
      examples/rear.txt: flipped, then turned 120 degrees clockwise

    Honeycomb, as drawn: 27 clean (.), 9 dirty (*), 0 not seen (?)

          .   .A  .   *
        .   .   *   *   .
      .   *   .   .   .   .
    .   .   .       .   .   .B
      .   .   .   .   *   .
        *C  *   .   *   *
          .   .   .   .

    Clean in examples/rear.txt, but dirty in another map: 1 segment
      (2,0)

    Cleaning batches

          .   .A  .   3
        .   .   3   1   .
      .   3   .   .   .   .
    .   .   .       .   .   .B
      .   .   .   .   3   .
        1C  2   .   1   2
          .   .   .   .

    Batch 1: 3 segments
      (1,1) (-4,5) (-1,5)
    Batch 2: 2 segments
      (-3,5) (0,5)
    Batch 3: 4 segments
      (2,0) (0,1) (-2,2) (0,4)

The first picture is the merged mirror, and the second shows each dirty segment's batch. The crew takes
out one batch at a time. By default there are as few batches as possible, and each may have any size. A
segment that no map saw is listed, and isn't due for cleaning.

Each line under "Maps" says what was done to that map to line it up with the first. So a map that's
drawn 60 degrees clockwise from the first is "turned 300 degrees clockwise".

The pictures are drawn as the first map is. For a crew that stands elsewhere, `--flip` swaps left and
right, and `--turn N` then turns them clockwise by N times sixty degrees.

Coordinates `(q,r)` start at the mark that's first in the alphabet. In the first map, q counts steps to
the right, and r counts steps down and to the right. The options don't change them, but another first map
may, and the batches with them.

## Writing a map

A map is a text file with a line for each row of segments, as the crew saw them. This is examples/rear.txt:

    # From underneath, by the east stairs. The far rows were out of sight.
    face: rear
    segments: 32

          .   *   .   .B
        .   *   *   .   .
      .   .   .   .   .   .
    .   *   .   -   .   *   .
      *C  .   .   .   *   .
        ?   ?   ?   .   .A

- A segment is `.` if it's clean, `*` if it's dirty and so due for cleaning, or `?` if it wasn't seen.
  Where there's no segment, write `-` or leave a space.
- `#` starts a comment, which needs a line of its own, above or below the rows.
- Segments are 4 columns apart, and each row is staggered by 2 from the one above. Use spaces, not tabs.
- A capital letter right after a segment is a reference mark, and a letter may mark only one segment. The
  marks alone tell which way round a map is, so they have to fit in exactly one way. Three that aren't in
  a line are always enough for that, and two can be.
- The first map shows every segment and every mark. Later maps may show just a part.
- If maps disagree, dirty wins, and the report says where. So don't mix maps from before and after a
  cleaning.

### State the face and the count

Both lines are optional, but write them in every map. Each exposes a slip that would give a wrong plan.

- `face: front` or `face: rear` says which face the crew saw. Each map that states a face is held against
  the earliest one that does. Their marks have to make them mirror images if their faces differ, and
  mustn't if they're the same. Otherwise the later map is refused. A face doesn't settle ambiguous marks.
- `segments: N` counts the `.`, `*` and `?` in that map, in digits alone, so a partial map gives its own
  number. The map is refused if that's wrong, as it is when the file has lost its end.

They go above the first row, in either order, once each, and in lower case. Spaces may come at the start,
after the colon and at the end.

### Slips that can go unnoticed

Nothing can check that a map is true to the mirror. One whose marks are on the wrong segments, but still
fit in one way and contradict no stated face, is believed. So **use three marks that aren't in a line, at
three different distances from each other.**

- Evenly spaced marks can be lettered from the wrong corner, and pass as a turn.
- Swapped marks can pass as a half turn when all the marks are in a line. With only two marks, a misplaced
  one can pass as a turn too.
- A face is checked only when two maps state one.
- Without a count, a lost end, or a first or last row that starts with `#`, goes unnoticed.
- A count doesn't catch a row of the first map that's shifted by a whole segment, as by a lost indent.
  Real neighbors may then share a batch.
- Nor does a count catch a file that's cut just before a mark on its last segment, which may change the
  coordinates.

## Working a day at a time

A cleaning can take several days. Three options help with that, alone or together:

- `--spares N` puts at most N segments in a batch. The due segments are ordered by the remainder of q − r
  divided by 3, then by r, then by q. Each in turn joins the earliest batch that has room and holds none of
  its neighbors, or else starts a new one. The picture shows batches from 100 on as `+`.
- `--cleaned LOG` reads a file of the segments that were cleaned since the maps were made. They count as
  clean, whatever the maps show. Write them as the report prints them, with white space between, and put
  any comments on lines of their own. The log is refused if it holds anything else, or a segment that
  the maps don't show as due. There may be several logs, and a segment that's in more than one counts once.
- `--save FILE` also writes the updated honeycomb as a map, with its count, and its face if any map states
  one. It's drawn as the first map is, whatever `--flip` and `--turn` say. FILE mustn't exist yet.

On Monday, a crew with two spares gets five batches:

    tmp/honeycomb --spares 2 examples/front.txt examples/rear.txt

It cleans the first two, and copies their lists into examples/monday.log:

    # Monday: batches 1 and 2
    (1,1) (-4,5)
    (-3,5) (-1,5)

That evening, it saves a map for the next day:

    tmp/honeycomb --spares 2 --cleaned examples/monday.log --save tmp/tuesday.txt \
      examples/front.txt examples/rear.txt

The report lists those four as cleaned. The other three batches are as they were, but for their numbers:

    Batch 1: 2 segments
      (2,0) (0,5)
    Batch 2: 2 segments
      (0,1) (-2,2)
    Batch 3: 1 segment
      (0,4)

On Tuesday, the saved map alone gives those batches. The crew cleans all three, and writes a new log:

    tmp/honeycomb --spares 2 tmp/tuesday.txt
    tmp/honeycomb --spares 2 --cleaned examples/tuesday.log tmp/tuesday.txt

That report ends with:

    Cleaned since the maps were made: 5 segments
      (2,0) (0,1) (-2,2) (0,4) (0,5)

    No segment is due for cleaning.

A saved map takes the place of the maps and the log that it came from. If you'd rather keep the old maps,
add each day's work to one log, or give a `--cleaned` for each day's. But do that only until there's a new
survey, because **an old log hides new dirt.** Maps have no dates, so a logged segment counts as clean even
if a newer map shows it dirty again, or it's urgent. It gets no batch, and `--save` stores it as clean.

On Wednesday, a survey finds oil on (1,1), which is in Monday's log. The safe way is to save from the old
maps and logs alone, and then give that map first, with the new survey and no old log:

    tmp/honeycomb --cleaned examples/monday.log --cleaned examples/tuesday.log \
      --save tmp/cleaned.txt examples/front.txt examples/rear.txt
    tmp/honeycomb --spares 2 tmp/cleaned.txt examples/wednesday.txt

The segment is then due again:

    Batch 1: 1 segment
      (1,1)

These options have limits:

- `--spares` may take up to two batches more than the fewest, however large N is.
- A log's coordinates belong to the first map that the plan was made from. Keep that map first, or one
  that was saved from it. With another, the same entries may name other segments, and if those are due
  too, nothing warns of it.
- Without `--spares`, what's left after a log is planned afresh, so segments may change batches.
- If the first map states no face, a saved map takes its face on trust from a later one.
- A forced kill, a second Ctrl-C or a power cut during a save may leave part of the map in a hidden file
  beside FILE, such as `.next.txt.9b72c9fda7f232fe.saving~`. It's safe to delete.

## Cleaning urgent segments first

`--urgent LIST` reads a file of the segments that can't wait. Write it as a log, like examples/oil.txt:

    # Oil from the crane
    (0,4) (1,3)

On Monday, (0,4) was in the last batch. With the list, it's in the first:

    tmp/honeycomb --spares 2 --urgent examples/oil.txt examples/front.txt examples/rear.txt

That report has:

    Urgent, but not due: 1 segment
      (1,3)
    ...
    Batch 1: 2 segments
      (1,1) (0,4)

- The listed segments that are due start batch 1. The others then take their turns by the order and rule
  of `--spares`, and may join batch 1 too. Without `--spares`, a batch has no limit on its size.
- **Urgent segments can't all be in batch 1 if some are neighbors, or if they outnumber the spares.** They
  then take their turns by that same order and rule, ahead of all the others. The report lists those in
  each later batch, under a heading such as "Urgent, but waits for batch 2". These lists are in batch order,
  just ahead of "Urgent, but not due".
- **The option may cost extra batches,** with or without `--spares`, and beyond the two that `--spares` may
  cost. If no listed segment is due, the batches are as they'd be without it.
- There may be several lists, and a segment that's in more than one counts once.
- A list may be empty, or all comment. Each time that such a list is given, the report has a line such as
  "The urgent list oil.txt has no entries." These come in the order given, after any "Urgent, but not due".
- One list can serve for days. An entry that's clean, not seen or logged as cleaned doesn't become due, and
  is shown under "Urgent, but not due". A list is refused if it's badly written or has an entry that's off
  the mirror. Its coordinates belong to the first map, as a log's do.
- A saved map doesn't record urgency, so it needs the same list to give the same batches.

## Repeated options, exit codes and signals

Every `--cleaned` and `--urgent` counts, and a second `--save` is a wrong command line. If any other
option is repeated, the last one counts.

The exit code is 1 if a map, a log or an urgent list is refused, and then nothing is printed but the
reason. It's 2 for a wrong command line, a file that can't be read or saved, or output that can't be
written. Only the first fault is named, and a file that can't be read counts as one. The maps come first,
then the logs as given, then the urgent lists as given.

Ctrl-C, SIGTERM and SIGHUP stop a run at any stage, and a shell then shows 130, 143 or 129. If a map was
being saved, the folder holds the whole map under its own name, or nothing new. To make sure of that, the
run waits for any write that the disk has begun. A second Ctrl-C doesn't wait.

## What's proved, and what's tested

`stet prove --thorough` checks the proofs, and `stet test --thorough --scripts` runs the tests, one of
which needs python3.

These rules are proved for every run that finishes:

- **Reading.** If a text is read as a map, its segments and marks are just those that are written
  outside its comment lines, each in its place, and each segment with its condition. No other line has a
  `#`, and no letter marks two segments. The map has the face that its `face:` line states, and the number
  on its `segments:` line is how many are drawn.
- **Turning.** Six turns of sixty degrees, or two identical flips about any axis, restore a map exactly.
  No turn or flip changes which segments are neighbors.
- **The layout.** The mirror has the first map's segments and marks and no others, as they're drawn there,
  with the mark that's first in the alphabet at `(0,0)`.
- **Accepting.** Maps that were read are merged exactly if, for each of them, just one way of turning,
  flipping and sliding it puts its marks on the mirror's, and that puts all its segments on the mirror,
  and no two maps then contradict the faces that they state. So maps of any parts of the mirror, from any
  sides, are accepted if each has three marks that aren't in a line, and states its true face or none.
  Otherwise the first map that doesn't fit is picked out, for a fault that it really has.
- **Slips in the marks.** If a true first map and a later one state their true faces, and three of the
  later one's marks aren't in a line on the mirror, then misplacing one of its marks, or swapping two,
  gets the maps refused.
- **Adding faces.** That never lets in maps that were refused. If their marks bear the faces out, accepted
  maps are still accepted, and are merged just as before.
- **Merging.** A segment is dirty exactly if some map shows it dirty. It's clean exactly if some map shows
  it clean and none shows it dirty.
- **Where a crew stood.** If maps are accepted, so are the same readings drawn from any other sides, above
  or below, and every segment gets the same condition. If the first map is drawn from another side, the
  coordinates change, and the batches may too.
- **Batches.** Every dirty segment is in exactly one batch, with none of its neighbors, and no other
  segment is in any, whatever is urgent. Without spares, and with no urgent segment due, there are at most
  three batches, and no such plan has fewer.
- **Spares.** No batch is empty or exceeds the spares, and each segment is in the earliest batch that could
  take it in its turn. If any whole batches are no longer due, the plan for the rest, with the same spares
  and urgent list, is the other batches, unchanged and in order.
- **Urgent segments.** An urgent segment waits for a batch only if that batch uses every spare on urgent
  segments, or holds an urgent neighbor of it. So if those that are due can come out together, they're all
  in batch 1. While an urgent segment is due, the rest follow by the order and rule of `--spares`, even
  without that option. If none is due, the list doesn't change a plan with `--spares`.
- **The log.** If a log is accepted, each word outside its comment lines names a segment that's due, and
  no other segment is read from it. Marking them clean changes no other segment. An urgent list is read
  the same way, but may name any segment of the mirror. With several files, the segments that are marked
  clean, or planned as urgent, are exactly those that were read from some file of that kind.
- **The report's parts.** The honeycomb that's made for drawing has just the merged segments and marks. The
  searches for "Clean in ..." and "Not seen in any map" find the right segments, and sorting a list loses
  and repeats none. In any view, the number that's worked out for a segment is its batch's. A
  segment is picked out as waiting for a batch after the first exactly if it's urgent and in that batch,
  and as not due exactly if it's urgent and in no batch.
- **No partial plan.** The report isn't printed unless every map was read and merged, every log and urgent
  list was accepted, and the map was saved if that was asked for.
- **Saving.** Nothing is saved unless the maps and every log and urgent list were accepted. The program only
  ever asks to create a new file, never to replace or remove one. If any map states a face, one is worked
  out for the saved map, and it agrees with them all. Otherwise there's none.

The proofs stop before the text of the report and of the saved map. The rest is only tested:

- The pictures, the lists, the counts, and the words and positions in a refusal come out right. Whole runs
  on random mirrors of up to 91 segments are compared byte for byte with a separate model
  (src/runs/model.tests), in every view, with holes, partial maps, crews' slips, spares, logs and urgent
  lists. That checks the picture's numbers against the lists below it, that each urgent segment outside
  batch 1 is printed in just one "Urgent" list, and which lists are said to have no entries.
- A well drawn text is read, and one that's misdrawn is refused with the right message. That includes a
  comment that would hide a row, and a line between rows that would shift them.
- The right lines are taken for `face:` and `segments:` lines. Adding true ones leaves the rest of a file
  read or refused as before, and every byte of the report the same.
- The order of the later maps, and the sides they were made from, don't move a segment to another batch.
- When nothing is urgent, `--spares` takes at most two batches more than the fewest.
- A well written log or urgent list is accepted, an entry has to be spelled as in the report, and a
  refusal names the first fault.
- Splitting a log or an urgent list over several files, in any order, changes neither the batches nor the
  saved map.
- An urgent list doesn't change a saved map. Without `--spares`, a list with no segment due moves none to
  another batch.
- A saved map holds the updated honeycomb, its count and any face. Reading it alone gives the same
  honeycomb, coordinates and batches. A second `--save` is refused.
- Saving replaces nothing and leaves no part of a map in FILE, even with a full or failing disk, a kill, a
  power cut or another run that saves at the same time.
- Ctrl-C, SIGTERM and SIGHUP stop a run at any stage, and leave the whole saved map or nothing new.
- The command line's files and options reach the proved code as given, and each proved step's answer
  reaches the next. That includes marking the logs' segments clean before the plan is made or the map is
  saved, and planning with the spares that were given.
- A run finishes and doesn't crash, on mirrors of up to a million segments. Arithmetic is checked as the
  program runs, so an overflow would stop it and not give a wrong plan.
