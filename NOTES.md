# Notes

## Rules that must always hold
1. Six turns of sixty degrees, or two identical flips, restore a map exactly.
2. A map is used only if its reference marks fit the mirror in exactly one way. If they leave its orientation ambiguous, it's refused.
3. No plan is printed from maps that contradict the faces or the counts that they state. Adding true ones never changes a report, or lets in a map that was refused.
4. If a true first map and a later map state their true faces, and three of the later one's marks aren't in a line on the mirror, then misplacing one of its marks, or swapping two, never gives a plan.
5. A segment is due for cleaning exactly if some map shows it as dirty and no log has it. That's so whatever is urgent, and wherever a crew stood, above or below and on whichever side.
6. Every segment that's due is in exactly one batch, with none of its neighbors, and no other segment is in any. No batch has more segments than `--spares` allows.
7. No urgent segment waits for the sake of one that isn't urgent. Each is in batch 1, or is listed once, as waiting for its batch or as not due.
8. With `--spares`, and the same maps, number of spares and urgent lists, logging whole batches as cleaned leaves the other batches exactly as they were, in order, only renumbered.
9. Reordering the entries of a log or an urgent list, or splitting them over several files in any order, never changes the batches or the saved map.
10. A saved map, read alone with the same spares and urgent lists, gives the same honeycomb, coordinates and batches as the run that saved it. What it holds never depends on an urgent list.
11. Saving never replaces anything or leaves part of a map, and a run whose maps, logs or urgent lists are refused saves nothing. After one Ctrl-C, SIGTERM or SIGHUP, the folder holds the whole saved map under its own name, or nothing new. The limit is that a forced kill, a second Ctrl-C or a power cut may leave a hidden file with part of the map.

## Other rules

### Lines and comments, in any file
- Lines end with LF or CR LF. A comment that holds another kind of line break, such as a lone CR, is refused, since a row could be hidden after it.
- A `#` after anything but white space is refused at that `#`, ahead of any other slip on its line.

### Maps
- A blank line, a comment line or a ruled line such as `-----` is refused between rows, since it could shift the rows below, and is ignored above or below the map. A row with no segments is written as `-`, or as several that are spaced as segments are.
- White space at the end of a `face:` or `segments:` line is ignored, as on any line. A tab elsewhere in one is refused. A row of gaps counts as a row, so these lines go above it.
- A count may have leading zeros, and any number of digits. A file that has lost all its rows is refused for its count.
- The first map's marks have to be unambiguous too, even when it's the only map.
- A later map is refused if it has a segment or a mark that the first one lacks, even a segment that's written as not seen.

### Logs and urgent lists
- An entry has no plus sign, leading zero or negative zero, so `(+1,0)`, `(01,0)` and `(-0,0)` are refused.
- White space is spaces, tabs, form feeds and CRs. A lone CR separates entries, but doesn't start a new line.

### The command and its report
- The N of `--spares` may have a `+`, leading zeros and any number of digits.
- Batches aren't evened out.
- "Flipped" in the report means relative to the first map, whatever faces the maps state.
- Every map is read before any is lined up, so a misdrawn map is named ahead of an earlier one that doesn't fit. A map that can't be saved is named only if no map, log or urgent list has a fault.
- The map is saved before the report is printed. If the report then can't be written, the exit code is 2 and the saved map stays.
