#!/bin/sh
# Tests the exit codes and messages of the built program, $PROGRAM. It runs in an empty folder.
set -eu

# Runs a command, saves what it prints in the files out and err, and checks its exit code.
expect_exit() {
  expected_code=$1
  shift
  code=0
  "$@" > out 2> err || code=$?
  if [ "$code" != "$expected_code" ]; then
    echo "$*: expected exit code $expected_code, but got $code: $(cat err)"
    exit 1
  fi
}

expect_text() {
  grep -qF -- "$2" "$1" || { echo "expected '$2' in $1, but got: $(cat "$1")"; exit 1; }
}

expect_exit 0 "$PROGRAM" --help
expect_text out usage

expect_exit 2 "$PROGRAM" missing.png -o result
expect_text err 'no such file or folder'

# A PNG of one pixel, which another program made.
base64 -d > dot.png <<END
iVBORw0KGgoAAAANSUhEUgAAAAEAAAABCAYAAAAfFcSJAAAADUlEQVR42mP8z8DwHwAFBQIAX8jx0gAAAABJRU5ErkJggg==
END
expect_exit 0 "$PROGRAM" dot.png -o result
expect_text out 'penalty 0 '

# An input is known by its identity, even through a link.
ln -s result/dot.preview.png link.png
expect_exit 2 "$PROGRAM" dot.png link.png -o result
expect_text err 'link.png would be overwritten'

# The files are saved even if the summary can't be printed.
if [ -w /dev/full ]; then
  expect_exit 3 sh -c '"$PROGRAM" dot.png -o unprinted > /dev/full'
  expect_text err "the files were saved, but the summary wasn't printed"
  cmp result/dot.tiles unprinted/dot.tiles
fi

# Every other picture is named, however many there are, and in byte order even if it isn't UTF-8.
mkdir crowded
many=$(seq -f 'picture%04g' 2000)
for name in . $many "$(printf '\303\251')" "$(printf '\200')"; do
  : > "crowded/$name.map"
  : > "crowded/$name.tiles"
done
expect_exit 2 "$PROGRAM" dot.png -o crowded
expect_text err "would spoil: ., $(printf '%s, ' $many)\\x{80}, é. Convert them too"
