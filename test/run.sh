#!/bin/sh
# Tests the output and exit codes of the built program, $PROGRAM. It runs in an empty folder.
set -eu
. "$(dirname "$0")/helpers.sh"

cat > herd <<'END'
CA:bull US:chief ?
CA:cow NL:son ?
NL:son US:chief ?
US:chief ? ?
END

expect_exit 0 "$PROGRAM" herd CA:bull CA:cow
expect_text out 'Inbreeding: 1/16 (6.25%), final'

expect_exit 3 "$PROGRAM" herd CA:bull CA:cow --silent NL
expect_text out 'NL:son  generation 2  sire of CA:cow'

expect_exit 2 "$PROGRAM" missing CA:bull CA:cow
expect_text err 'no such file or folder'

expect_exit 0 "$PROGRAM" --help
expect_text out usage
