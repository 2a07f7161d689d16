# Notes

## Open questions about the spec
None.

## Rules that must always hold
1. Six turns of sixty degrees, or two identical flips, restore a map exactly.
2. A map is used only if its reference marks fit the mirror in exactly one way. If they leave its orientation ambiguous, it's refused.
3. A segment that any map shows as dirty is due for cleaning unless a log has it, and no other segment is.
4. Every segment that's due for cleaning is in exactly one batch, and no other segment is in any.
5. No batch removes two neighboring segments together, or more segments than `--spares` allows.
6. Where a crew stood, above or below and on whichever side, makes no difference to which segments are due.
7. No plan is printed from maps that contradict the faces or the counts that they state.
8. If a true first map and a later map state their true faces, and three of the later one's marks aren't in a line on the mirror, then misplacing one of its marks, or swapping two, never gives a plan.
9. Adding true faces and counts never changes a report, or lets in a map that was refused. They can only expose a slip.
10. This rule needs `--spares`. With the same maps, number of spares and any urgent lists, logging whole batches as cleaned leaves the other batches exactly as they were, in order, only renumbered. Without `--spares`, they may be regrouped.
11. A saved map, read alone with the same spares and urgent lists, gives the same honeycomb, coordinates and batches as the run that saved it.
12. Saving never replaces anything or leaves part of a map, and a run whose maps, logs or urgent lists are refused saves nothing. After one Ctrl-C, SIGTERM or SIGHUP, the folder holds the whole saved map under its own name, or nothing new. The limit is that a forced kill, a second Ctrl-C or a power cut may leave a hidden file with part of the map.
13. No urgent segment waits for the sake of one that isn't urgent.
14. An urgent list never changes which segments are due, or what a saved map holds.
15. Splitting a log or an urgent list over several files, in any order, never changes the batches or the saved map.
16. Every urgent segment is in batch 1, or is listed once, as waiting for its batch or as not due.

## Other rules
- Without `--spares`, a batch has no size limit, and batches aren't evened out. Unless an urgent segment is due, the plan then has as few batches as possible for what's still due, so a log may regroup the rest.
- The order of an urgent list's entries makes no difference.
- The N of `--spares` may have a `+`, leading zeros and any number of digits.
- The first map sets the pictures, the coordinates and so which batch a segment falls in. Its marks have to be unambiguous too, even when it's the only map.
- "Flipped" in the report means relative to the first map, whatever faces the maps state.
- A later map is refused if it has a segment or a mark that the first one lacks, even a segment that's written as not seen.
- A segment that no map saw is listed, and isn't due for cleaning.
- A blank line, a comment line or a ruled line such as `-----` is refused between rows, since it could shift the rows below, and is ignored above or below the map. A row with no segments is written as `-`, or as several that are spaced as segments are.
- Lines end with LF or CR LF. A comment that holds another kind of line break, such as a lone CR, is refused, since a row could be hidden after it.
- A `#` after anything but white space is refused at that `#`, ahead of any other slip on its line.
- White space at the end of a `face:` or `segments:` line is ignored, as on any line. A tab elsewhere in one is refused. A row of gaps counts as a row, so these lines go above it.
- A count may have leading zeros, and any number of digits. A file that has lost all its rows is refused for its count.
- A letter may mark only one segment in a map.
- Only one fault is reported. Every map is read before any is lined up, so a misdrawn map is named ahead of an earlier one that doesn't fit.
- A log's entry is spelled exactly as the report would spell it, so `(+1,0)`, `(01,0)` and `(-0,0)` are refused.
- White space in a log is spaces, tabs, form feeds and CRs. A lone CR separates entries, but doesn't start a new line.
- A fault in an urgent list is named ahead of a map that can't be saved.
- The map is saved before the report is printed. If the report then can't be written, the exit code is 2 and the saved map stays.
