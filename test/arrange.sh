#!/bin/sh
# Arranges the most songs that may be free, for a 60-minute class, alone and among 1,000 kept ones.
# Each song suits just one stretch of the class, so the best order is known.
set -eu

wanted='8 15 3 18 11 1 6 13 17 4 10 2 16 7 12 5 14 9'

for song in $wanted; do
  for _ in 1 2 3 4; do
    echo "sprint 20 rpm=$((100 + song))-$((100 + song))"
    echo "recovery 30 rpm=$((100 + song))-$((100 + song))"
  done
done > class.txt

# Each song leads for 200 seconds, from the start of one overlap to the start of the next.
heading='title,length,bpm,overlap,phrase,keep'
row() { echo "s$1,205,$((100 + $1)),5,32,$2"; }

for kept in 0 1000; do
  {
    echo "$heading"
    for song in $(seq 18); do row "$song" no; done
    for _ in $(seq "$kept"); do row 0 yes; done
  } > songs.csv

  # It takes about a second. The rest is for a slow or busy machine.
  timeout 20 "$PROGRAM" songs.csv class.txt --arrange > printed
  [ "$(sed -n 2,19p printed | awk '{ print $3 }' | paste -sd ' ')" = "$wanted" ]
  [ "$(grep -c ' spare ' printed)" -eq "$kept" ]
  grep -q '^Sprint time in range: 24:00.000 of 24:00.000, ' printed
  grep -q '^Other time in range: 36:00.000 of 36:00.000, ' printed

  {
    echo "$heading"
    for song in $wanted; do row "$song" no; done
    for _ in $(seq "$kept"); do row 0 yes; done
  } > by_hand.csv

  "$PROGRAM" by_hand.csv class.txt > sheet
  sed '1,/^$/d' printed | diff sheet -
done
