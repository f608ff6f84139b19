#!/bin/sh
# Tests the output and exit codes of the built program, $PROGRAM. It runs in an empty folder.
set -eu
. "$(dirname "$0")/scenes.sh"

# Runs a command, saves what it prints in the files out and err, and checks its exit code.
expect_exit() {
  expected_code=$1
  shift
  code=0
  "$@" > out 2> err || code=$?
  if [ "$code" != "$expected_code" ]; then
    echo "$*: expected exit code $expected_code, but got $code: $(cat err)"
    exit 1
  fi
}

expect_text() {
  grep -qF -- "$2" "$1" || { echo "expected '$2' in $1, but got: $(cat "$1")"; exit 1; }
}

echo name,date,row,column > clearings.csv
scene small 2024-06-01 11 1000
scene large 2024-07-01 11 2000

expect_exit 0 "$PROGRAM" plan archive --clearings clearings.csv
expect_text out 'keep   small'
expect_text out 'remove large'
test -d archive/large

expect_exit 0 "$PROGRAM" prune archive --clearings clearings.csv
test "$(ls -A archive)" = small

expect_exit 0 "$PROGRAM" --help
expect_text out usage

# What follows depends on the real kernel.
prune() { "$PROGRAM" prune archive --clearings clearings.csv; }

# A file that's open for writing doesn't count, even at its full size.
scene download 2024-08-01 11 10
exec 3>> archive/download/red.tif
expect_exit 0 prune 3>&-
exec 3>&-
expect_text out 'skip   download: red.tif is being written'
test -d archive/small
rm -r archive/download

# A prune waits while another program holds the archive's lock.
scene large 2024-07-01 11 2000
expect_exit 124 flock archive timeout 1 "$PROGRAM" prune archive --clearings clearings.csv
test -d archive/large

# Links aren't followed, pipes aren't opened, and a name may be any bytes of any length.
mkdir outside archive/piped
echo precious > outside/file
ln -s ../../outside archive/large/link
mkfifo archive/large/pipe archive/small/pipe archive/piped/scene.json
scene "$(printf 'S\343o F\351lix')" 2024-07-02 11 3000
scene "$(printf '%0255d' 0)" 2024-07-03 11 3000
expect_exit 1 prune
expect_text out 'skip   piped: '
expect_text out 'Removed 3 scenes'
test "$(ls -A archive | tr '\n' ' ')" = 'piped small '
test "$(cat outside/file)" = precious

# A tie goes by the bytes that a name has on the disk, and Latin-1's \301 is below UTF-8's \303.
rm -r archive/piped
scene "$(printf '\301gua')" 2024-07-01 11 2000
scene água 2024-07-01 11 2000
expect_exit 0 "$PROGRAM" prune archive --clearings clearings.csv --free 1B
expect_text out 'spare  água'
rm -r archive/água
test "$(ls -A archive)" = small

# A write-protected scene stays, even if this runs as root.
scene protected 2024-07-01 11 2000
chmod a-w archive/protected
expect_exit 1 prune
chmod u+w archive/protected
expect_text err "couldn't remove protected: archive/protected: access is denied"
rm -r archive/protected

# A list may come through a pipe, which is read just once, or be a file on standard input.
scene large 2024-07-01 11 2000
cat clearings.csv | expect_exit 0 "$PROGRAM" prune archive --clearings /dev/stdin
expect_text out 'Removed 1 scene'
scene large 2024-07-01 11 2000
mkfifo joined
{ cat clearings.csv > joined && rm joined; } &
expect_exit 0 "$PROGRAM" prune archive --clearings joined
wait
expect_text out 'Removed 1 scene'
scene large 2024-07-01 11 2000
expect_exit 0 "$PROGRAM" prune archive --clearings /dev/stdin < clearings.csv
expect_text out 'Removed 1 scene'
