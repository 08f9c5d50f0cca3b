#!/bin/sh
# Tests the output and exit codes of the built program, $PROGRAM. It runs in an empty folder.
set -eu
examples="$(dirname "$0")/../examples"

# Runs a command, saves what it prints in the files out and err, and checks its exit code.
expect_exit() {
  expected_code=$1
  shift
  code=0
  "$@" > out 2> err || code=$?
  if [ "$code" != "$expected_code" ]; then
    echo "$*: expected exit code $expected_code, but got $code: $(cat err)"
    exit 1
  fi
}

expect_text() {
  grep -qF -- "$2" "$1" || { echo "expected '$2' in $1, but got: $(cat "$1")"; exit 1; }
}

cp "$examples/jib.json" .
expect_exit 0 "$PROGRAM" pack jib.json -o jib.sail
expect_exit 0 "$PROGRAM" cut jib.sail -o jib.dxf
diff "$(dirname "$0")/jib.out" out

expect_exit 1 "$PROGRAM" draw jib.sail --roll 850 -o jib.svg
expect_text jib.svg 'jib 1 is held back'

expect_exit 2 "$PROGRAM" cut jib.dxf -o again.dxf
expect_text err "isn't a sail design file"

# A second name for the design doesn't get it overwritten.
ln -s jib.sail link.dxf
expect_exit 2 "$PROGRAM" cut jib.sail -o link.dxf
expect_text err 'would overwrite the input'
expect_exit 0 "$PROGRAM" check jib.sail

# Nor is a source that's reached through a link. A device is written without being read.
ln -s jib.json source.dxf
expect_exit 2 "$PROGRAM" cut jib.sail -o source.dxf
expect_text err 'would overwrite a JSON source'
cmp jib.json "$examples/jib.json"
expect_exit 0 "$PROGRAM" cut jib.sail -o /dev/null

expect_exit 2 "$PROGRAM" pack missing -o x.sail
expect_text err 'no such file or folder'

expect_exit 0 "$PROGRAM" --help
expect_text out usage
