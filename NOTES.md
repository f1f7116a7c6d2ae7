# Notes

## Open questions about the spec
None.

## Rules that must always hold
1. At every original grid point, the new table is within its tolerance of the original value, by
   exact interpolation. That's the tolerance that the new file and the report give for it.
2. Every table keeps both ends of each of its axes, and every value marked as essential, at every
   level.
3. A run that succeeds has written exactly the bytes that it reports. So the file never goes to
   standard output with the report.
4. Thinning only removes grid lines. It loses no table, and changes no value that it keeps.
5. The new file is never larger than the original. A table gets its own axis when the search finds
   that this saves space, and only then.
6. The errors that the report calls the worst are the worst, and are where it says.
7. No run replaces its input or typed tables, and `thin` never replaces an unthinned file, even one
   that was piped in. A run that fails leaves no half-written file. The limits that README.md gives
   for saving are accepted.
8. `pack` never accepts a table of several axes unless it has one row to a line, or is a column.
9. Whatever `unpack` prints packs back to the same bytes, and every axis that `pack` accepts is
   unpacked under the name that was typed.
10. A file written with `--fit` is never larger than the bytes asked for.
11. No tolerance is loosened beyond what `--up-to` allows, and a held table's never changes. Without
    `--fit`, none changes.
12. `--fit` never tightens a tolerance to less than one step, which is one in its table's last
    decimal place.
13. Some tables are within tolerance on just their axes' ends and essential values, by exact
    arithmetic. No file would be smaller if one such table, or all of them, kept only those.

## Other rules
- The layout that this program defines is the students' format. It holds fixed-point numbers, so
  that "within tolerance" is exact.
- `thin` marks its output, and refuses a file that has the mark, since two runs' errors could add up
  to twice the tolerance. The text form shows the mark as a line that says `thinned`.
- The tolerance still holds if a reader rounds only its final answer to the table's last decimal
  place. One that rounds at each axis can be further off, and needs a smaller tolerance.
- A nearly smallest file is enough. The search stops when no single list or table can do better, so
  it can miss a saving that takes several changes at once. It also rounds toward safety, so it may
  keep a line whose loss would make an error exactly the tolerance, and on an axis of more than 33
  values it doesn't try every choice of lines. With more than nine lists on one axis, it doesn't
  look for a joint list for every pair. None of that excuses a miss of rule 13.
- Tables are only cut down to their ends and essential values after that search, and only where it
  helps. So that never makes a file larger.
- The speed that README.md gives for many tables is enough.
- A tolerance is an absolute amount in the table's own units, and an error may equal it.
- An essential value is kept by every table that used its axis, even one that gets its own list.
- An axis that no table uses is left as it is.
- Tables and original axes keep their positions in the file. New lists come after the original axes,
  and have the name of the axis that they came from.
- If sharing a list and having two take the same space, the tables share.
- Tables that began on different axes never share a list, even if those axes are alike.
- A name is 1 to 255 bytes of printable UTF-8, with no space, `/` or `#`. Tables have different
  names. A table has 1 to 255 axes, which have different names too.
- A repeated label, or a bad name before the `/`, is reported before a label that's out of turn, and
  that before a mistake in the axis's values.
- In the text form, a line ends with LF, CR LF or CR.
- `pack` names a table's first line that isn't one row, and the last axis as the heading wrote it.
  A mistake in the table's heading or numbers is reported before that. A wrong total count, or a
  name that an earlier table has, is reported only after it.
- A bad value in an axis is quoted as it was written. A `!` on its own is told to go straight after
  its value.
- `pack` gives an axis or a table the most decimal places that any of its numbers has, counting a
  table's tolerance. It refuses a number that doesn't then fit in 32 bits. Digits that an exponent
  moves in front of the point aren't decimal places, so `1.013250e+05` has one.
- The list of worst errors leaves out points that have none. It goes by the exact errors, so two
  that are shown alike may not be tied. Ties go to the point that's stored first. The share of the
  tolerance is rounded up to a whole percent.
- An existing output is judged by its first six bytes: `AERO`, version 1 and the thinned flag. So a
  table file that's damaged further on is replaced, and one of another version isn't. A link or a
  descriptor, such as /dev/fd/3, is judged by the file that it leads to.
- An output that's the input is reported as that, even if it's /dev/null. One that's standard output
  is reported next, and only then one that holds the wrong thing.
- /dev/null is known by what it is, so /dev/stdout is allowed when it leads there. /dev/tty counts
  as standard output whenever that's a terminal.
- Devices and pipes are never read. A device or /dev/stderr is written directly, and a named pipe is
  refused with exit code 3.
- The file is saved before the report is printed, so it's there in full even if printing fails.
- A level's file is, byte for byte, what plain `thin` writes for an input with that level's
  tolerances.
- At a level, a tolerance that isn't held or 0 is scaled and rounded down, and is then raised to one
  step if it's less. That goes for level 0 too, even when there's room for the whole input.
- If level 100 fits, `--fit` chooses from 0 to 100. Otherwise it takes the lowest from 50 to 99 that
  fits, and looks lower only if that's 50. Failing those, if the highest allowed level fits, it
  chooses from 101 to that. Otherwise it takes the lowest of the 50 below that level that fits, and
  looks lower, down to 101, only if that's the first of them. If none fits it exits with 4.
- The chosen level fits, and is 0 or is just above one that doesn't. Sizes don't always fall as
  levels rise, so it may not be the lowest that fits, but it's the same on every run. The same goes
  for the level that exit code 4's message suggests, which always works as `--up-to`.
- If levels 100 and 0 both fit, 0 is chosen, even if every table is held.
- `--fit` has no upper limit. Holding a table twice is the same as holding it once.
- An input that can't be used is reported before a `--hold` that names no table, and only the first
  such name is reported. The output is only looked at once a level fits, so exit code 4 comes before
  an output that's refused or can't be written.
- "Over the original tolerance" counts the original grid points whose exact error is larger than the
  input's tolerance, and not equal to it. Just the tables whose tolerance rose have that line, so
  one that rounds back to what it was doesn't.
