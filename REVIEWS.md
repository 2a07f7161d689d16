# Reviews

## 2027-01-07, at 21f6b12

One minor bug, in saving. I found no wrong plan from true, whole maps.

### What I tried
- About 3,800 random surveys against a model of my own, with holes, partial maps, all twelve views, faces, spares, logs and urgent lists. The pictures, lists, batches, saved maps and refusals of ambiguous marks all matched. So did the plans from a saved map, and after logging whole batches.
- Odd lists: repeats, comments, line endings, byte order marks, other encodings, huge numbers and a cut entry. Odd option values and file names, links, pipes, the same map twice, and a report fed back in.
- Saving: twelve runs at once, a file size limit, a taken name, signals, and a saved map cut at every byte.
- A million due segments with a few, half or all of them urgent, at five limits on spares, and 20,000 small maps in one run. Each took under a second.

### Bugs
1. **Minor: an interrupted save leaves part of a map in a hidden file.**
   - Input: `honeycomb big --save next.txt`, where `big` is a hexagon of 1,000,519 segments, as in test/run.sh. Send SIGINT (Ctrl-C) as soon as a new file appears in the folder. SIGTERM, SIGHUP and SIGKILL do the same.
   - Right answer: the whole map or nothing. NOTES.md's rule 12 says that saving never leaves part of a map, and README.md said so of a kill too.
   - What it did: there was no next.txt, but `.next.txt.9b72c9fda7f232fe.saving~` stayed, with 2,097,152 of the map's 4,666,796 bytes. With examples/front.txt, a whole copy stayed.
   - The harm is litter. That part is refused as a map, for its count. Saving to the same name again removes it, but saving to another doesn't.

### For the owner to decide
Each of these exits with 0. `map.txt` is `"  *A  .   *\n.   *   .   *B\n  *C  ?   *\n"`.

1. **Should a list or a log be tied to its first map?** Take the front `"  *B  *C\n*   .A  *\n  *   *\n"` and the rear `"  *C  *B\n*   .A  *\n  *   *\n"`, and write `(1,0)` from a plan that had the front first. With the rear first and `--spares 1`, the opposite segment is taken as urgent, and the oily one is in batch 5 of 6. As a log, it marks the wrong segment clean. README.md gives this limit, but a list that's kept for days is likely to meet a new first map.
2. **Should a second `--urgent` or `--cleaned` be added, or refused?** With `(1,2)` in `a` and `(2,0)` in `b`, `map.txt --spares 2 --urgent a --urgent b` leaves (1,2) in the last batch, with no warning. "The last one counts" was settled before any option named a file.
3. **Should the report warn when an urgent segment misses batch 1?** With the neighbors `(0,0) (0,1)` on `map.txt`, (0,1) is in batch 2, and nothing shows that it's urgent. Listing can even delay a segment: `"*A  *B  *   *\n  .C\n"` has (2,0) in batch 1 of 2, but in batch 3 of 3 once all four are urgent. This bears on the open question in NOTES.md.
4. **Should the face, the count and a third mark be required?** With no count, `"  .A  .B\n.   .C  .\n  #   *\n"` gives "No segment is due". Two swapped marks name the wrong segment if only one map states a face, or if both do but there are only two marks.
5. **Is the count check enough?** Two kinds of damage pass it:
   - A lost indent, as in pasting. Take the four spaces off the first row of `"segments: 9\n    .   *\n  .A  .B  *\n.   .C  .   .\n"`, and two real neighbors share batch 1.
   - A file that's cut just before a mark on its last segment. Save `"*   .B  .\n  .C  .D  *A\n"` and drop the last two bytes. The coordinates then start at B, so an urgent `(0,0)` is shown as not due.

## 2027-01-07, at 97aa1d1

No new bug. The code is as it was at 21f6b12, so that review's bug and questions still stand.

### What I tried
- 300 runs of eight days each, on mirrors of up to 810 segments. Each day's saved map was the next day's first, with fresh partial surveys, logs of whole and partial batches, and one urgent list. What was due never drifted from a record of my own, and no batch held neighbors.
- About 21,000 single slips in examples/front.txt and examples/rear.txt, and 1,800 in a log: a byte lost, added or changed, or a line lost, doubled or moved. None crashed. Each was refused, changed nothing, or was read as it was written. A row of the first map that's shifted or swapped can still pass, as in question 5 above, even beside rear.txt.
- Saving to the longest names, through a linked folder and `..`, with closed standard streams, under other umasks, and beside look-alike hidden files. Also a name that's taken in mid-save, and a second save behind a suspended one, which waits and says why. Nothing was replaced or lost.
- A map replaced or rewritten during 1,000 runs, lists from slow pipes, files joined with `cat`, a file of one kind given as another, and control characters in a file's name.
- A million segments as two rows or as one column, twenty such maps at once, a million empty rows, and a list of five million entries. Each took under three seconds.

### For the owner to decide
1. **Should a log be able to hide dirt that came after it?** Monday's map is `"face: front\nsegments: 7\n  .A  .B\n.   .C  *\n  .   .\n"`, and the log has `(1,1)`. Oil drips there again, so Wednesday's map is the same, and the urgent list has `(1,1)`. `mon wed --cleaned log --urgent oil` ends with "No segment is due for cleaning", and `--save` stores it as clean. The report does list it as cleaned, and as urgent but not due. README.md says that the log wins, and not to mix maps from before and after a cleaning, but it also offers keeping one log for days.
2. **Should a saved map state a face that nothing checked?** The first map is `"  .A  .B\n.   .C  .\n  .   .\n"`, from the front, with no face line. A crew underneath swaps A and B, and writes those same rows under `face: rear`. The saved map then says `face: rear`, which is false, and the slip outlives that day. Beside it, the true `"face: rear\n  .B  .A\n*   .C  .\n  .   .\n"` is refused. The same map with A and B swapped again is accepted, and the plan takes out (-1,1) for (1,1).
3. **Should README.md advise marks at three different distances from each other?** Evenly spaced marks can be lettered from the wrong corner, and the face and the count don't expose it. The first map is `"face: front\nsegments: 7\n  .A  .\n.   .   .B\n  .C  .\n"`. A crew on the same side writes `"face: front\nsegments: 7\n  .C  *\n.   .   .A\n  .B  .\n"`. That passes as a turn, with exit 0, and the plan takes out (-1,1) for (1,0). The spec has crews starting from different sides, and README.md only asks for three marks that aren't in a line.
4. **Should an urgent list with no entries get a warning?** `"# Oil from the crane: (0,4)\n"` is all comment. With `--spares 2` and the two example maps, it exits with 0 and leaves (0,4) in the last batch. Nothing in a report says which due segments were taken as urgent, so the crew has no sign that its list wasn't used.
