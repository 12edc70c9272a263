#!/bin/sh
# Builds the command, and tests its output and exit codes in an empty folder.
set -eu

folder=$(mktemp -d)
trap 'rm -rf "$folder"' EXIT
export PROGRAM="$folder/fair-rent"
stet build src/fair-rent/main.stet -o "$PROGRAM"
cd "$folder"

# Runs a command, saves what it prints in the files out and err, and checks its exit code.
expect_exit() {
  expected_code=$1
  shift
  code=0
  "$@" > out 2> err || code=$?
  if [ "$code" != "$expected_code" ]; then
    echo "$*: expected exit code $expected_code, but got $code: $(cat err)"
    exit 1
  fi
}

expect_text() {
  grep -qF -- "$2" "$1" || { echo "expected '$2' in $1, but got: $(cat "$1")"; exit 1; }
}

echo '{"rent": 1000, "rooms": ["Window", "Nook"]}' > suite
echo '{"member": "Ann", "values": {"Window": 700, "Nook": 300}}' > ann
echo '{"member": "Bo", "values": {"Window": 400, "Nook": 600}}' > bo

expect_exit 0 "$PROGRAM" suite ann bo
expect_text out 'Window  Ann       550.00'

expect_exit 0 "$PROGRAM" suite ann bo --explain Bo
expect_text out 'Bo, you have Nook for 450.00 a month.'

expect_exit 1 "$PROGRAM" suite ann
expect_text err 'each room needs one member'

expect_exit 2 "$PROGRAM" suite ann missing
expect_text err 'no such file or folder'

expect_exit 2 "$PROGRAM" suite ann bo --explain
expect_text err '--explain'

expect_exit 3 sh -c '"$PROGRAM" suite ann bo > /dev/full'
expect_text err 'the output is incomplete'

expect_exit 0 "$PROGRAM" --help
expect_text out usage
