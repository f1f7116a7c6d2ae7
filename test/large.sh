#!/bin/sh
# Thins a million values with the built program, $PROGRAM. It runs in an empty folder.
set -eu

awk 'BEGIN {
  split("a b c", names)
  for (n = 1; n <= 3; n++) {
    printf "axis %s", names[n]
    for (i = 0; i < 80; i++) printf " %d%s", i, (i == 33 ? "!" : "")
    print ""
  }
  for (t = 1; t <= 2; t++) {
    print "table t" t " over a b c within 0.02"
    for (a = 0; a < 80; a++) for (b = 0; b < 80; b++) for (c = 0; c < 80; c++) {
      noise = (a * 7919 + b * 104729 + c * c * 31) % 21 / 10000
      printf "%.4f\n", sin(a * t / 20) + b * b / 6400 + c * a / 6400 + noise
    }
  }
}' > in.txt

"$PROGRAM" pack in.txt in.aero > /dev/null
"$PROGRAM" thin in.aero out.aero > report
size=$(($(wc -c < out.aero)))
test "$(head -n 1 report)" = "Wrote $size bytes, down from $(($(wc -c < in.aero)))."
test "$size" -lt 10000

# Every list has its ends and its essential value.
"$PROGRAM" unpack out.aero | grep '^axis' > axes
test "$(grep -cE '^axis [^ ]+ 0 (.* )?33! (.* )?79$' axes)" -eq "$(($(wc -l < axes)))"

# With room for the whole input, the tolerances fall to one step. The noise is larger than that,
# so no error is left.
"$PROGRAM" thin in.aero out.aero --fit 5000000 > report
spare=$((5000000 - $(wc -c < out.aero)))
test "$(sed -n 2p report)" = "Fits in 5000000 bytes with $spare to spare, at 0% of the tolerances."
test "$(grep -c 'kept, tolerance 0.0001, tightened from 0.0200$' report)" -eq 2
test "$(grep -c '^  No errors' report)" -eq 2

# A million values that flicker within their tolerance need only the corners.
awk 'BEGIN {
  for (n = 1; n <= 2; n++) {
    printf "axis %s", (n == 1 ? "x" : "y")
    for (i = 0; i < 1000; i++) printf " %d", i
    print ""
  }
  print "table t over x y within 1"
  for (x = 0; x < 1000; x++) for (y = 0; y < 1000; y++) {
    print (x % 999 == 0 && y % 999 == 0 ? 0 : 1 - 2 * ((x + y) % 2))
  }
}' > in.txt

"$PROGRAM" pack in.txt in.aero > /dev/null
"$PROGRAM" thin in.aero out.aero > report
test "$(($(wc -c < out.aero)))" -eq 82
