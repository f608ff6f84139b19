#!/bin/sh
# Tests that a scene with anything immutable in it stays whole. The fake disk has no such files.
set -eu
. "$(dirname "$0")/scenes.sh"

echo name,date,row,column > clearings.csv
if ! { chattr +i clearings.csv && chattr -i clearings.csv; } 2> /dev/null; then
  echo "only root can make a file immutable, and only on some disks" > "$SKIP_FILE"
  exit 0
fi

thaw() { find archive \( -type f -o -type d \) -exec chattr -i {} +; }
trap thaw EXIT

scene small 2024-06-01 1 1000 bands/red.tif
scene large 2024-06-01 1 2000 bands/red.tif
mkdir archive/large/empty
echo unlisted > archive/large/notes.txt
chmod a-w archive/large/notes.txt
ln -s notes.txt archive/large/link
mkfifo archive/large/pipe
whole=$(find archive | sort)

# expect_whole_when_immutable PATH
expect_whole_when_immutable() {
  chattr +i "$1"
  code=0
  "$PROGRAM" prune archive --clearings clearings.csv > out 2> err || code=$?
  thaw
  test "$(find archive | sort)" = "$whole" || { echo "$1: all that's left is" $(find archive); exit 1; }
  test "$code: $(cat err)" = "1: clearview: couldn't remove large: $1: access is denied" \
    || { echo "$1: exit code $code: $(cat err)"; exit 1; }
}

for path in $(find archive/large -type f -o -type d); do expect_whole_when_immutable "$path"; done

# With nothing immutable it goes, read-only files and all.
"$PROGRAM" prune archive --clearings clearings.csv > out
test "$(ls -A archive)" = small
