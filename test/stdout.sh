#!/bin/sh
# Tries the built program, $PROGRAM, with its file and its report sent to one place, under each name
# that the place has. It runs in an empty folder.
set -eu

printf 'axis v 1 2 3\n\ntable t over v within 0\n  5 6 7\n' > in.txt
"$PROGRAM" pack in.txt in.aero > /dev/null
"$PROGRAM" thin in.aero thinned > /dev/null
: > empty
: > out
ln out hard
ln -s out soft
ln -s /dev/stdout stream
ln -s /dev/null null

refusal="thinner: the output is standard output, where the report goes"

# Runs a program on a terminal of its own, and prints what that shows.
on_terminal() { python3 -c 'import pty, sys; pty.spawn(sys.argv[1:])' "$@" < /dev/null; }

# Runs $command with $output, and with descriptor 3 as another name for standard output.
run() {
  code=0
  "$PROGRAM" $command "$output" 3>&1 2> err || code=$?
  echo "$code $(cat err)" > ending
}

# Checks that the run was refused, and that the file `out` still equals this one.
expect_refusal() {
  [ "$(cat ending)" = "2 $refusal" ] && cmp -s "$1" out \
    || { echo "$command $output wasn't refused: $(cat ending)"; exit 1; }
}

descriptors="/dev/stdout /dev/fd/1 /dev/fd/3 /proc/self/fd/1 /dev/../dev/stdout stream"
for command in "thin in.aero" "thin --fit 1024 in.aero" "pack in.txt"; do
  for output in $descriptors; do
    run | cat > out
    expect_refusal empty
  done

  for output in $descriptors out ./out hard soft; do
    for before in empty thinned in.txt; do
      cat "$before" > out
      run >> out
      expect_refusal "$before"
    done
  done

  # Nothing can be spoiled in /dev/null.
  for output in /dev/null null; do
    "$PROGRAM" $command "$output" > /dev/null
    "$PROGRAM" $command "$output" > out
    grep -q '^Wrote' out
  done

  "$PROGRAM" $command /dev/stdout > /dev/null

  # A terminal goes by /dev/tty too, which is fine if the report goes elsewhere.
  for output in /dev/stdout /dev/tty; do
    on_terminal "$PROGRAM" $command "$output" > out
    test "$(tr -d '\r' < out)" = "$refusal"
  done

  on_terminal sh -c '"$@" > report' sh "$PROGRAM" $command /dev/tty > out
  grep -q '^Wrote' report
done
