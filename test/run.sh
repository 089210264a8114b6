#!/bin/sh
# Tests the output and exit codes of the built program, $PROGRAM. It runs in an empty folder.
set -eu

# Runs a command, saves what it prints in the files out and err, and checks its exit code.
expect_exit() {
  expected_code=$1
  shift
  code=0
  "$@" > out 2> err || code=$?
  if [ "$code" != "$expected_code" ]; then
    echo "$*: expected exit code $expected_code, but got $code: $(cat err)"
    exit 1
  fi
}

expect_text() {
  grep -qF -- "$2" "$1" || { echo "expected '$2' in $1, but got: $(cat "$1")"; exit 1; }
}

printf 'P1\n# origin: 0,0\n# date: 2026-05-01\n2 2\n11\n10\n' > may.pbm
expect_exit 0 "$PROGRAM" add index may.pbm
expect_exit 0 "$PROGRAM" list index
expect_text out '2026-05-01 may: 0,0,2x2, 3 clear'

cat may.pbm | expect_exit 0 "$PROGRAM" add index /dev/stdin
expect_text out 'added 1 scene'

expect_exit 1 "$PROGRAM" add index .
expect_text err "it's a folder"

expect_exit 1 "$PROGRAM" add index missing.pbm
expect_text err 'no such file or folder'

# A scene's name has to be UTF-8, but its folder's needn't be.
latin=$(printf 'pr\351')
cp may.pbm "$latin.pbm"
expect_exit 1 "$PROGRAM" add index "$latin.pbm"
expect_text err "its name is blank or can't be printed"
mkdir "$latin"
cp may.pbm "$latin/again.pbm"
expect_exit 0 "$PROGRAM" add index "$latin/again.pbm"

# A rebuilt index is moved into place while an add waits for its scene, which comes through a pipe.
printf 'P1\n# origin: 1,1\n# date: 2026-06-01\n2 1\n11\n' > june.pbm
expect_exit 0 "$PROGRAM" add live may.pbm
expect_exit 0 "$PROGRAM" add rebuilt june.pbm
mkfifo slow.pbm
"$PROGRAM" add live slow.pbm > out &
{ mv live retired; mv rebuilt live; cat june.pbm; } > slow.pbm
wait $!
expect_exit 0 "$PROGRAM" find live 0,0,4x4
expect_text out '2026-06-01 june: 2 cells'
expect_exit 0 "$PROGRAM" find retired 0,0,4x4
expect_text out '2026-06-01 slow: 2 cells'

# A folder and its hard-linked copy are added to at once, while adds that write are being refused.
"$PROGRAM" generate big 0,0,1x1 --from 2026-06-01 --count 12 --size 4000 > out
echo junk > bad.pbm
expect_exit 0 "$PROGRAM" add original may.pbm
cp -al original backup
cp original/scenes.ranges found
expect_exit 1 "$PROGRAM" add backup big/*.pbm big/sat1-001.pbm bad.pbm
cmp found original/scenes.ranges

add_each() {
  folder=$1
  shift
  for scene in "$@"; do
    if "$PROGRAM" add "$folder" "$scene" "$scene" bad.pbm 2> /dev/null; then exit 1; fi
    "$PROGRAM" add "$folder" "$scene" > /dev/null
  done
}

add_each original big/*[13579].pbm &
add_each backup big/*[02468].pbm
wait $!
expect_exit 0 "$PROGRAM" add original-alone may.pbm big/*[13579].pbm
expect_exit 0 "$PROGRAM" add backup-alone may.pbm big/*[02468].pbm
for folder in original backup; do
  for each in $folder $folder-alone; do
    { "$PROGRAM" list $each; "$PROGRAM" find $each 0,0,4000x4000; } > $each.txt
  done
  cmp $folder.txt $folder-alone.txt
done

# Output that can't be written is an error, but a reader that has gone away ends it quietly.
expect_exit 1 sh -c '"$PROGRAM" find index 0,0,2x2 > /dev/full'
expect_text err 'the disk is full'
"$PROGRAM" generate in 0,0,1x1 --from 2026-06-01 --count 1 --size 4000 > out
"$PROGRAM" add index in/*.pbm > out
{ "$PROGRAM" find index 0,0,4000x4000 2> err || echo "exit $?" > out; } | true
expect_text out 'exit 141'
test ! -s err

expect_exit 0 "$PROGRAM" --help
expect_text out usage
