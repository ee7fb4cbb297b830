#!/bin/sh
# Tests the output and exit codes of the built program, $PROGRAM. It runs in an empty folder.
set -eu

# Runs a command, saves what it prints in the files out and err, and checks its exit code.
expect_exit() {
  expected_code=$1
  shift
  code=0
  "$@" > out 2> err || code=$?
  if [ "$code" != "$expected_code" ]; then
    echo "$*: expected exit code $expected_code, but got $code: $(cat err)"
    exit 1
  fi
}

expect_text() {
  grep -qF -- "$2" "$1" || { echo "expected '$2' in $1, but got: $(cat "$1")"; exit 1; }
}

cat > lesson <<'END'
road 2 miles 6% down
weight 20,000 lb
engine limit 2100 rpm
engine brake 0 hp
gear 3 up to 25 mph
brake left stroke 1.5 in
brake right stroke 1.5 in
END
expect_exit 0 "$PROGRAM" lesson
expect_text out 'Highest workable gear: 3,'

sed 's/1.5 in/3 in/' lesson | expect_exit 0 "$PROGRAM" -
expect_text out 'No gear is recommended'

echo 'road 2 km' | expect_exit 1 "$PROGRAM" -
expect_text err 'line 1: expected something like'

expect_exit 2 "$PROGRAM" missing
expect_text err 'no such file or folder'

if [ -w /dev/full ]; then
  expect_exit 3 sh -c '"$PROGRAM" lesson > /dev/full'
  expect_text err 'output was lost'
fi

expect_exit 0 "$PROGRAM" --help
expect_text out usage
