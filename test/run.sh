#!/bin/sh
# Tests the output and exit codes of the built program, $PROGRAM. It runs in an empty folder.
set -eu

# Runs a command, saves what it prints in the files out and err, and checks its exit code.
expect_exit() {
  expected_code=$1
  shift
  code=0
  "$@" > out 2> err || code=$?
  if [ "$code" != "$expected_code" ]; then
    echo "$*: expected exit code $expected_code, but got $code: $(cat err)"
    exit 1
  fi
}

expect_text() {
  grep -qF -- "$2" "$1" || { echo "expected '$2' in $1, but got: $(cat "$1")"; exit 1; }
}

echo '{"blocks": [], "blackouts": [], "withhold": []}' > empty.json
expect_exit 0 "$PROGRAM" empty.json --cleaned clean.json
expect_text clean.json blocks

ln -s empty.json link.json
expect_exit 2 "$PROGRAM" empty.json --cleaned link.json
expect_text err overwrite

echo Ann > list.txt
ln -s list.txt link.txt
expect_exit 2 "$PROGRAM" empty.json --cleaned link.txt --list list.txt
expect_text err 'overwrite the list'
expect_exit 0 "$PROGRAM" empty.json --cleaned clean.json --list link.txt
expect_text out 'Not on the page'
expect_exit 2 "$PROGRAM" empty.json --cleaned clean.json --list list.txt --list link.txt
expect_text err 'given twice'

cat > ann.json <<'END'
{"blocks": [{"frame": {"x": 72, "y": 100, "angle": 0}, "characters": [
  {"text": "A", "box": [0, 0, 6, 10]}, {"text": "n", "box": [6, 0, 12, 10]},
  {"text": "n", "box": [12, 0, 18, 10]}]}], "blackouts": [], "withhold": [{"text": "Ann"}]}
END
for cleaned in /dev/stdout out; do
  expect_exit 2 "$PROGRAM" ann.json --cleaned "$cleaned"
  expect_text err --cleaned
  [ ! -s out ] || { echo "--cleaned $cleaned wrote: $(cat out)"; exit 1; }
done

expect_exit 2 "$PROGRAM" missing --cleaned clean.json
expect_text err 'no such file or folder'

if [ -w /dev/full ]; then
  expect_exit 3 sh -c '"$PROGRAM" empty.json --cleaned clean.json > /dev/full'
  expect_text err 'the report is incomplete'
fi

expect_exit 0 "$PROGRAM" --help
expect_text out usage
expect_text out '--context N'
