# Notes

## Open questions about the spec
None.

## Rules that must always hold
1. At every original grid point, the new table is within its tolerance of the original value, by
   exact interpolation. That's the tolerance that the new file and the report give for it.
2. Every table keeps both ends of each of its axes, and every value marked as essential, at every
   level.
3. A run that succeeds has written exactly the bytes that it reports. So the file never goes to
   standard output with the report.
4. Thinning only removes grid lines. It loses no table, and changes no value that it keeps.
5. The new file is never larger than the original. A table gets its own axis when the search finds
   that this saves space, and only then.
6. The errors that the report calls the worst are the worst, and are where it says.
7. No run replaces its input or typed tables, and `thin` never replaces an unthinned file, even one
   that was piped in. A run that fails leaves no half-written file. The limits that README.md gives
   for saving are accepted.
8. `pack` never accepts a table of several axes unless it has one row to a line, or is a column.
9. Whatever `unpack` prints packs back to the same bytes, and every axis that `pack` accepts is
   unpacked under the name that was typed.
10. A file written with `--fit` is never larger than the bytes asked for.
11. No tolerance is loosened beyond what `--up-to` allows, and a held table's never changes. Without
    `--fit`, none changes.
12. `--fit` never tightens a tolerance to less than one step, which is one in its table's last
    decimal place.
13. Some tables are within tolerance on just their axes' ends and essential values, by exact
    arithmetic. No file would be smaller if one such table, or all of them, kept only those.

## Other rules
The limits and the speeds that README.md gives are accepted.

### The text form
- A name is 1 to 255 bytes of printable UTF-8, with no space, `/` or `#`. Tables have different
  names. A table has 1 to 255 axes, which have different names too.
- A line ends with LF, CR LF or CR. A line that says `thinned` marks a thinned file.
- Digits that an exponent moves in front of the point aren't decimal places, so `1.013250e+05` has
  one.
- `pack` reports one mistake, and quotes words as they were written. In an axis, the order is a
  repeated label, a bad name, a label that's out of turn, and then the values, where a `!` on its
  own is told to go straight after its value. In a table, it's the heading and numbers, the first
  line that isn't one row, the total count, and then a name that an earlier table has.

### Thinning
- The search stops when no single list or table can do better, so it can miss a saving that takes
  several changes at once. It also rounds toward safety, so it may keep a line whose loss would make
  an error exactly the tolerance, and on an axis of more than 33 values it doesn't try every choice
  of lines. With more than nine lists on one axis, it doesn't look for a joint list for every pair.
  None of that excuses a miss of rule 13, and meeting that rule never makes a file larger.
- Tables and original axes keep their positions in the file. New lists come after the original axes,
  and have the name of the axis that they came from.
- The tolerance still holds if a reader rounds only its final answer to a whole step.

### Levels
- A level's file is, byte for byte, what plain `thin` writes for an input with that level's
  tolerances. Those stop at the largest that the format holds.
- If level 100 fits, `--fit` chooses from 0 to 100, and chooses 0 if that fits. If it has to loosen
  and the highest allowed level fits, it chooses from 101 to that. Among 50 extra levels it takes
  the lowest that fits, and looks lower, to 0 or 101, only if that's the first of them.
- The chosen level may not be the lowest that fits, but it's the same on every run. So is the level
  that exit code 4's message suggests, which always works as `--up-to`.
- `--fit` has no upper limit. Holding a table twice is the same as holding it once.

### The report
- The list of worst errors leaves out points that have none. It goes by the exact errors, and ties
  go to the point that's stored first. An error is shown rounded away from zero to a thousandth of a
  step, and its share of the tolerance is rounded up to a whole percent.
- Only a table whose tolerance really rose has the line "Over the original tolerance". It counts the
  points whose exact error is larger than that tolerance, and not those that equal it.

### Outputs
- An existing output is judged by its signature, which is its first six bytes. So a table file
  that's damaged further on is replaced, and one of another version isn't. A link or a descriptor,
  such as /dev/fd/3, is judged by the file that it leads to. Devices and pipes are never read, and a
  named pipe is refused with exit code 3.
- /dev/null is known by what it is, so /dev/stdout is allowed when it leads there. /dev/tty counts
  as standard output whenever that's a terminal.
- A run reports the first of these: an input that can't be used, the first `--hold` that names no
  table, a file that doesn't fit, an output that's the input (even /dev/null), one that's standard
  output, and one that holds the wrong thing.
- The file is saved before the report is printed, so it's there in full even if printing fails.
