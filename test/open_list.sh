#!/bin/sh
# Names a list of clearings in each way that a shell can, while an export has it open on a real disk.
set -eu
. "$(dirname "$0")/scenes.sh"

scene small 2024-06-01 1 10
scene large 2024-06-01 1 20

exports=$(printf 'S\343o F\351lix')
mkdir "$exports"
echo name,date,row,column > "$exports/list.csv"
ln "$exports/list.csv" hard.csv
ln -s "$exports" folder
ln -s folder/list.csv link.csv
ln -s "$PWD/link.csv" chain.csv

# expect_run COMMAND LIST CODE ERRORS, with the list on descriptors 0 and 5 too.
expect_run() {
  code=0
  "$PROGRAM" "$1" archive --clearings "$2" > out 2> err 3>&- 5<&0 || code=$?
  if [ "$code" != "$3" ] || [ "$(cat err)" != "$4" ]; then
    echo "$1 with $2: expected $3 and '$4', but got $code and '$(cat err)'"
    exit 1
  fi
}

for list in hard.csv folder/list.csv link.csv chain.csv /dev/stdin /dev/fd/5 /proc/self/fd/5; do
  exec 3>> hard.csv
  for command in plan prune; do
    expect_run $command $list 2 'clearview: the list of clearings is being written' < link.csv
    test ! -s out
    test -d archive/large
  done
  exec 3>&-
  expect_run plan $list 0 '' < link.csv
done

# A list whose name is gone, as a long here-document's is, can't be asked about, and is still read.
for list in /dev/stdin /dev/fd/5; do
  cp hard.csv gone.csv
  { rm gone.csv && expect_run plan $list 0 ''; } < gone.csv
done
