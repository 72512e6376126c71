#!/bin/sh
# Runs the built program, $PROGRAM, as a filter. It starts in an empty folder.
set -eu

printf 'title,length,bpm,overlap,phrase\nGaroa,3:00,120,,32\n' > songs.csv
printf 'warmup 1:00\nsprint 0:30\ncooldown 1:00\n' > class.txt

cat class.txt | "$PROGRAM" songs.csv > sheet
grep -qxF ' 1:04.000   0:32.000   +4.000   +2.000  phrase  120 beat   sprint    [Garoa]' sheet
grep -qxF 'Class      2:30.000, as planned' sheet

# The playlist may be a pipe too.
cat songs.csv | "$PROGRAM" /dev/stdin class.txt | diff sheet -

# A sheet that couldn't be written isn't reported as a success.
if [ -w /dev/full ]; then
  code=0
  "$PROGRAM" songs.csv class.txt > /dev/full 2> err || code=$?
  [ "$code" = 3 ]
  grep -qF 'the sheet is incomplete' err
fi
