#!/bin/sh
# Tests the output and exit codes of the built program, $PROGRAM. It runs in an empty folder.
set -eu

# Runs a command, saves what it prints in the files out and err, and checks its exit code.
expect_exit() {
  expected_code=$1
  shift
  code=0
  "$@" > out 2> err || code=$?
  if [ "$code" != "$expected_code" ]; then
    echo "$*: expected exit code $expected_code, but got $code: $(cat err)"
    exit 1
  fi
}

expect_text() {
  grep -qF -- "$2" "$1" || { echo "expected '$2' in $1, but got: $(cat "$1")"; exit 1; }
}

printf 'axis v 1 2 3\n\ntable t over v within 0\n  5 6 7\n' > in.txt
expect_exit 0 "$PROGRAM" pack in.txt in.aero
expect_text out "Wrote $(($(wc -c < in.aero))) bytes"
expect_exit 0 "$PROGRAM" unpack in.aero
diff in.txt out

expect_exit 1 "$PROGRAM" unpack missing
expect_text err 'no such file or folder'

# Whatever is wrong with a path, the exit code says whether it was the input or the output.
ln -s loop loop
mkdir folder
for bad in missing/x in.txt/x folder loop loop/x "$(printf '%0300d' 0)"; do
  expect_exit 1 "$PROGRAM" unpack "$bad"
  expect_exit 1 "$PROGRAM" pack "$bad" new.aero
  expect_exit 1 "$PROGRAM" thin "$bad" new.aero
  expect_exit 3 "$PROGRAM" pack in.txt "$bad"
  expect_exit 3 "$PROGRAM" thin in.aero "$bad"
  test ! -e new.aero
done

ln -s in.txt link
expect_exit 2 "$PROGRAM" pack in.txt link
expect_text err 'would overwrite the input'

cp in.aero before.aero
ln -s in.aero soft.aero
ln in.aero hard.aero
for alias in ./in.aero soft.aero hard.aero; do
  expect_exit 2 "$PROGRAM" thin in.aero "$alias"
  expect_exit 2 "$PROGRAM" thin "$alias" in.aero
  expect_text err 'would overwrite the input'
  cmp in.aero before.aero
done

# An original is safe even if it's piped in.
cp in.txt before.txt
cat in.aero | expect_exit 2 "$PROGRAM" thin /dev/stdin in.aero
cat in.txt | expect_exit 2 "$PROGRAM" pack /dev/stdin in.txt
cmp in.aero before.aero
cmp in.txt before.txt

# A link is judged by what it leads to, and so is a descriptor.
ln -s before.txt typed
expect_exit 2 "$PROGRAM" thin in.aero typed
expect_text err "typed: exists and isn't a thinned table file"
expect_exit 2 "$PROGRAM" pack in.txt /dev/fd/3 3>> before.txt
cmp in.txt before.txt
expect_exit 0 "$PROGRAM" pack in.txt /dev/fd/3 3> empty
cmp in.aero empty

# Only the start of another kind of file is read, and nothing of a device or a pipe.
truncate -s 100G huge
expect_exit 2 "$PROGRAM" pack in.txt huge
rm huge
expect_exit 0 "$PROGRAM" thin in.aero /dev/zero
mkfifo fifo
expect_exit 3 timeout 60 "$PROGRAM" thin in.aero fifo
"$PROGRAM" pack in.txt /dev/stderr 2>&1 > out | cmp in.aero -

# A longer file that was there already leaves nothing behind.
expect_exit 0 "$PROGRAM" thin in.aero out.aero
cat in.aero >> out.aero
expect_exit 0 "$PROGRAM" thin in.aero out.aero
expect_text out "Wrote $(($(wc -c < out.aero))) bytes, down from $(($(wc -c < in.aero)))."

expect_exit 0 "$PROGRAM" --help
expect_text out usage
