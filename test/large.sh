#!/bin/sh
# Runs 2,000 intervals over 1,000 songs, and checks the rules against the printed sheet alone.
set -eu

awk 'BEGIN {
  print "title,length,bpm,overlap,phrase,intro"
  for (i = 0; i < 1000; i++)
    printf "s%d,%d,%d.%d,%d,%d,0.%d\n", i, 150 + i * 37 % 130, 90 + i * 53 % 85, i % 10, i % 11,
      i % 3 ? 32 : 16, i % 7
}' > songs.csv

awk 'BEGIN {
  for (i = 0; i < 1000; i++) {
    print (i % 3 ? "sprint" : "climb"), 20 + i * 13 % 70
    rest = 15 + i * 7 % 50
    print "recovery", rest, "min=" (rest - i % 6)
  }
}' > class.txt

"$PROGRAM" songs.csv class.txt > sheet
grep -E ' (sprint|climb|recovery) ' sheet > rows
[ "$(wc -l < rows)" -eq 2000 ]

paste -d '|' class.txt rows | awk -F '|' '
  function millis(text, parts) {
    split(text, parts, /[:.]/)
    return parts[1] * 60000 + parts[2] * 1000 + parts[3]
  }
  function far(gap) { return gap > 10000 || gap < -10000 }
  function check(holds, rule) { if (!holds) { print rule ": " $0; exit 1 } }
  {
    split($1, plan, " ")
    split($2, row, " ")
    lasts = millis(row[2])
    check(row[8] == plan[1], "out of order")
    check(millis(row[1]) == time + 0, "a gap")
    check(!far(time - planned), "moved too far")
    if (plan[1] == "recovery") check(lasts >= substr(plan[3], 5) * 1000, "below its minimum")
    load = plan[1] == "recovery" ? "recovery" : "effort"
    gain[load] += lasts - plan[2] * 1000
    check(!far(gain[load]), "drifted too far")
    if (plan[1] == "sprint") { sprints++; hits += row[5] == "phrase" }
    time += lasts
    planned += plan[2] * 1000
  }
  END {
    check(time == planned, "the class changed its length")
    check(hits >= 0.95 * sprints, "only " hits " of " sprints " sprints start on a phrase")
  }
'

# The longest count-in adds a row directly above each sprint, in order of time, and nothing else.
"$PROGRAM" songs.csv class.txt --count-in 64 > counted
grep -v ' ready ' counted | diff sheet -
sprints=$(grep -c '^sprint' class.txt)
[ "$(grep -c ' ready ' counted)" -eq "$sprints" ]
[ "$(grep -A 1 ' ready ' counted | grep -c ' sprint ')" -eq "$sprints" ]
awk '/]$/ { gsub(/[:.]/, "", $1); print $1 }' counted | sort -cn
