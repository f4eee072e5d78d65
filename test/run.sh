#!/bin/sh
# Tests the output and exit codes of the built program, $PROGRAM. It runs in an empty folder.
set -eu

# Runs a command, saves what it prints in the files out and err, and checks its exit code.
expect_exit() {
  expected_code=$1
  shift
  code=0
  "$@" > out 2> err || code=$?
  if [ "$code" != "$expected_code" ]; then
    echo "$*: expected exit code $expected_code, but got $code: $(cat err)"
    exit 1
  fi
}

expect_text() {
  grep -qF -- "$2" "$1" || { echo "expected '$2' in $1, but got: $(cat "$1")"; exit 1; }
}

printf 'work: Figs\nline: Ada; (Roux).\n' > works
expect_exit 1 "$PROGRAM" compare works
expect_text out 'Both would agree on: Ada; [Roux].'

gallery="$(dirname "$0")/../examples/gallery.txt"
expect_exit 1 "$PROGRAM" timeline "$gallery"
expect_text out '3. Dealer, not owner: Galerie Orsk & Co., Paris'
expect_text out 'certainly undocumented: 1939 to 1949'
expect_text out 'CONTRADICTION: Edda Lindqvale acquired it in 1926 (entry 2),'
expect_text out 'UNREADABLE: the full stop in "X."'

expect_exit 1 "$PROGRAM" audit "$gallery" '1933 to 1945' --held-by 'Wexcombe Museum'
expect_text out 'No named owner between Nadia Quill (entry 4) and Wexcombe Museum (entry 5):'
expect_text out '0 documented, 0 uncertain, 1 undocumented, 3 unchecked, 0 not yet made.'

expect_exit 2 "$PROGRAM" compare missing
expect_text err 'no such file or folder'

expect_exit 0 "$PROGRAM" --help
expect_text out usage
