#!/bin/sh
# Runs the built program, $PROGRAM, on each sample picture. It starts in an empty folder.
set -eu
pictures=$(dirname "$0")/../pictures

for picture in "$pictures"/*.svg; do
  "$PROGRAM" "$picture" --problems add:100,multiply > out
  grep -q '^Saved sheet.svg and key.svg' out
  grep -q 'Name ___' sheet.svg
  grep -q 'Answer key' key.svg
  rm sheet.svg key.svg
done

# A link to the picture is the picture too.
cp "$pictures/fish.svg" mine.svg
ln -s mine.svg link.svg
code=0
"$PROGRAM" mine.svg --key link.svg 2> err || code=$?
[ "$code" = 2 ]
grep -q 'would overwrite the picture' err
cmp mine.svg "$pictures/fish.svg"

# A link to a folder is followed before anything is saved, but one to a missing file isn't.
ln -s . here
ln -s new.svg ahead.svg
code=0
"$PROGRAM" mine.svg --sheet new.svg --key here/new.svg 2> err || code=$?
[ "$code" = 2 ]
[ ! -e new.svg ]
code=0
"$PROGRAM" mine.svg --sheet new.svg --key ahead.svg 2> err || code=$?
[ "$code" = 2 ]
grep -q 'the sheet was saved, but not its key' err
grep -q 'Name ___' new.svg

"$PROGRAM" --help | grep -q usage
