# Reviews

## 2027-01-09, at 9445e43
Below, `glider.aero` is example/glider.txt, packed.

### What was tried
- About 27,000 drawn files, judged by test/reference.py, a third of them with `--fit` too. They had
  up to 12 tables, axes of one value, and the largest values and tolerances. No tolerance was
  broken, no end or essential value was lost, and no size or worst error was wrong.
- About 45,000 small files against a search of every list. None could be made smaller by moving one
  table, changing one list or joining two.
- The glider at each level from 0 to 1499, with and without a held table, and odd option values.
- Odd text: keywords as names, labels, exponents, other scripts and spaces, and a repeated table.
- Files that were empty, cut short, doubled, linked or replaced during a run, a full disk, a run
  that was killed, and piping the program into itself.
- 25 files of up to a million values, with 1 to 12 axes and 1 to 50,000 tables. Their times and
  memory were within what README.md says, except for 424 MB with `--worst 1000000`.

### Bugs
One, which touches only those who write to standard output.

**1. A file that's written to /dev/stdout gets the report added to it, and the run succeeds.**

    thinner thin glider.aero /dev/stdout --fit 1024 > small.aero

- *The right answer:* small.aero has just the 843 bytes that are reported, or the run is refused.
  README.md gives /dev/stdout as an output that works. SPEC.md says that the reported size matches
  the written file, and rule 10 that the file is no larger than was asked for.
- *What it did:* it exited with 0 and showed nothing. small.aero had 1,900 bytes: the tables, and
  then the report, which says "Wrote 843 bytes" and "Fits in 1024 bytes". `unpack` refuses it with
  "at byte 843: there's data after the checksum".
- The same happens without `--fit`, through a pipe, with /dev/fd/1, and with `pack`. So
  `thinner pack example/glider.txt /dev/stdout | thinner thin /dev/stdin small.aero` fails.

### For the owner to decide
NOTES.md or README.md allows each of these, but they could hurt a user. The worst is first.

**A. The file can be over 100 times the smallest, though the notes say "nearly smallest".** It
happens when a table of several axes has noise that's close to its tolerance. Take a table of 50 by
50, `within 1`, with 0 at its corners and a chessboard of 1 and -1 elsewhere. The four corners are
enough, and take 82 bytes. `thin` keeps all 2,500 values, in 10,462 bytes, and `--fit 1000` says
"needs 10462 bytes at 100%, but would fit at 200%". So the students are told to loosen for nothing.
Likelier data does it too: a table of zeros, a fifth of which flickered to 1 or -1, took about
6,000 bytes where 82 would do. On slopes with bell-curve noise that needed only their corners, 6 of
600 kept more, and at worst six times as many values. Is that near enough?

**B. A higher `--up-to` can turn success into exit code 4, even on the glider.** `--fit 512` says
that it "would fit at 173%", and `--up-to 180` works. But `--up-to 190`, or any from 188 to 199,
says "needs 562 bytes at 190%, but would fit at 200%", though 173% is allowed and takes 495 bytes.
Should a run be refused when an allowed level fits?

**C. A reader that rounds at each axis can be outside the tolerance.** After `--fit 2000`, the
glider's lift is within 0.003. A reader that used whole-number division at each axis was 0.004 off
at 2 points. One that rounded to the nearest stayed within it. `--fit` chooses the tolerances
itself, so the students can't simply leave a margin. How does the aircraft's reader round?

**D. A tolerance with more decimal places than its values brings the rounding back.** The ticket's
trim table, `1.0 1.3 1.7 2.0`, keeps 2 values with `--fit 120` if it's `within 0.1`. If it's
`within 0.15`, which is looser, its step is 0.01 and it keeps all 4. Should the step go by the
values alone? The open question in NOTES.md is close to this: with `within 0` in the ticket's file,
`--fit 120` is refused.

**E. Any existing output is replaced without a word.** `thin a.aero b.aero`, which is what
`thin *.aero` becomes in a folder of two files, destroys the original b.aero. `thin glider.aero
glider.txt` destroys the typed tables. Should it replace only a file that it has thinned?

**F. `pack` refuses some numbers in C's `%e` form that would fit.**
`axis re 0.000000e+00 1.000000e+05` gives "doesn't fit in 32 bits with 6 decimal places", though
both are whole numbers. Should trailing zeros count as places when that makes a table too large?

**G. A swap of two axes of equal length is still packed,** with its values at the wrong points.
README.md warns of it in bold.

## 2027-01-09, at d8ebd35
A second review of the same code, which looked where the first didn't.

### What was tried
- Every Unicode character in a name, through `unpack`, `pack` and the report. Also 12,000 binary
  files with changed bytes and a mended checksum. None panicked, and each one that was accepted
  packed back to the same bytes.
- About 30 spellings of numbers, names with a `/`, table names that look like options, and options
  before, between and after the files.
- About 35 kinds of output, such as `..` through a link, /dev/fd, a named pipe, the longest name and
  a name that isn't UTF-8. Also a closed standard output, and four runs saving to one file at once.
- 2,000 drawn files of about 60,000 values, with up to 100 tables and noise close to the tolerance.
  None failed, and the slowest took 3.3 seconds. Nine of the slowest, redrawn with about a million
  values, took 22 to 30 seconds. 19 single tables of a million values or more, with ripples, steps,
  ties or up to 13 axes, each took under 4 seconds.
- The search against the true fewest values. On one axis of 40 to 800 values, it missed in 12 of
  3,000 tables, by at most a third. On small, smooth tables of two axes, it missed in 41 of 2,500,
  by at most a half.
- The glider with its axes declared in each order, its tables repeated, and two of it in one file.

### Bugs
No new one. Bug 1 above is still there, as it's described.

### For the owner to decide
These look deliberate, or NOTES.md allows them, but they could hurt a user. The worst is first.

**H. `pack` cuts an axis's name at a `/`, without a word.** `axis x/c 0 0.5 1` is stored as `x`, and
`axis speed(m/s) 10 20` as `speed(m`, so the aircraft's reader won't find the name that was typed. A
table called `L/D` is refused instead. What follows the `/` is taken as a label, and README.md
doesn't say that labels aren't stored. They're numbered afresh, so the report can name the wrong
axis: with `axis flap/2` above `axis flap`, a table `over flap` is reported as using `flap/2`.
Should a label have to be a number, or be stored?

**I. `--fit` can ask to loosen when tightening would fit.** This is like B, but needs no `--up-to`.
Change the glider's tolerances to 0.006 and 0.0013. `--fit 1300` exits with 4, and says "needs 1339
bytes at 100%, but would fit at 116%". Yet with drag tightened to 0.0012, a plain run writes 1,239
bytes. It isn't rare: of 600 drawn files of the glider's shape, 63 were smaller at some level from 60
to 95 than at 100, and at best took 649 bytes against 834. Should tighter levels be tried before a
run is refused?

**J. The order of the `axis` lines, and unrelated tables, change the result.** Swap the glider's
`axis alpha` and `axis flap` lines, and `--fit 800` gives 75% in place of 63%. Of 3,000 pairs of
tables with no axis in common, 215 took more space in one file than their separate runs add up to,
and at worst 374 bytes against 306. Is that near enough?

**K. A negative exponent can change a table's step.** `0.010 0.020 0.040 0.050 0.070`, `within
0.020`, has three decimal places, and `--fit 1000` keeps it exactly. The same digits written as
`1.0e-2 2.0e-2 4.0e-2 5.0e-2 7.0e-2`, `within 2.0e-2`, get two places. The same run then keeps 2
values and is 0.005 off, with 946 bytes to spare. It only happens if every number ends in 0. Should
those zeros count as places? F asks the opposite, for numbers that are too large.

**L. An input that's piped in isn't protected.** `cat glider.aero | thinner thin /dev/stdin
glider.aero` replaces the original and exits with 0, despite rule 7. The program can't tell where a
pipe's bytes came from, but the change that E suggests would stop it.
