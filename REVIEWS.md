# Reviews

## 2027-01-09, at 9445e43
Below, `glider.aero` is example/glider.txt, packed.

### What was tried
- About 27,000 drawn files, judged by test/reference.py, a third of them with `--fit` too. They had
  up to 12 tables, axes of one value, and the largest values and tolerances. No tolerance was
  broken, no end or essential value was lost, and no size or worst error was wrong.
- About 45,000 small files against a search of every list. None could be made smaller by moving one
  table, changing one list or joining two.
- The glider at each level from 0 to 1499, with and without a held table, and odd option values.
- Odd text: keywords as names, labels, exponents, other scripts and spaces, and a repeated table.
- Files that were empty, cut short, doubled, linked or replaced during a run, a full disk, a run
  that was killed, and piping the program into itself.
- 25 files of up to a million values, with 1 to 12 axes and 1 to 50,000 tables. Their times and
  memory were within what README.md says, except for 424 MB with `--worst 1000000`.

### Bugs
One, which touches only those who write to standard output.

**1. A file that's written to /dev/stdout gets the report added to it, and the run succeeds.**

    thinner thin glider.aero /dev/stdout --fit 1024 > small.aero

- *The right answer:* small.aero has just the 843 bytes that are reported, or the run is refused.
  README.md gives /dev/stdout as an output that works. SPEC.md says that the reported size matches
  the written file, and rule 10 that the file is no larger than was asked for.
- *What it did:* it exited with 0 and showed nothing. small.aero had 1,900 bytes: the tables, and
  then the report, which says "Wrote 843 bytes" and "Fits in 1024 bytes". `unpack` refuses it with
  "at byte 843: there's data after the checksum".
- The same happens without `--fit`, through a pipe, with /dev/fd/1, and with `pack`. So
  `thinner pack example/glider.txt /dev/stdout | thinner thin /dev/stdin small.aero` fails.

### For the owner to decide
NOTES.md or README.md allows each of these, but they could hurt a user. The worst is first.

**A. The file can be over 100 times the smallest, though the notes say "nearly smallest".** It
happens when a table of several axes has noise that's close to its tolerance. Take a table of 50 by
50, `within 1`, with 0 at its corners and a chessboard of 1 and -1 elsewhere. The four corners are
enough, and take 82 bytes. `thin` keeps all 2,500 values, in 10,462 bytes, and `--fit 1000` says
"needs 10462 bytes at 100%, but would fit at 200%". So the students are told to loosen for nothing.
Likelier data does it too: a table of zeros, a fifth of which flickered to 1 or -1, took about
6,000 bytes where 82 would do. On slopes with bell-curve noise that needed only their corners, 6 of
600 kept more, and at worst six times as many values. Is that near enough?

**B. A higher `--up-to` can turn success into exit code 4, even on the glider.** `--fit 512` says
that it "would fit at 173%", and `--up-to 180` works. But `--up-to 190`, or any from 188 to 199,
says "needs 562 bytes at 190%, but would fit at 200%", though 173% is allowed and takes 495 bytes.
Should a run be refused when an allowed level fits?

**C. A reader that rounds at each axis can be outside the tolerance.** After `--fit 2000`, the
glider's lift is within 0.003. A reader that used whole-number division at each axis was 0.004 off
at 2 points. One that rounded to the nearest stayed within it. `--fit` chooses the tolerances
itself, so the students can't simply leave a margin. How does the aircraft's reader round?

**D. A tolerance with more decimal places than its values brings the rounding back.** The ticket's
trim table, `1.0 1.3 1.7 2.0`, keeps 2 values with `--fit 120` if it's `within 0.1`. If it's
`within 0.15`, which is looser, its step is 0.01 and it keeps all 4. Should the step go by the
values alone? The open question in NOTES.md is close to this: with `within 0` in the ticket's file,
`--fit 120` is refused.

**E. Any existing output is replaced without a word.** `thin a.aero b.aero`, which is what
`thin *.aero` becomes in a folder of two files, destroys the original b.aero. `thin glider.aero
glider.txt` destroys the typed tables. Should it replace only a file that it has thinned?

**F. `pack` refuses some numbers in C's `%e` form that would fit.**
`axis re 0.000000e+00 1.000000e+05` gives "doesn't fit in 32 bits with 6 decimal places", though
both are whole numbers. Should trailing zeros count as places when that makes a table too large?

**G. A swap of two axes of equal length is still packed,** with its values at the wrong points.
README.md warns of it in bold.
