#!/bin/sh
# Tries the built program, $PROGRAM, on large scripts, and checks its exit codes.
set -eu

expect_last() {
  actual=$(grep -v '^$' out | tail -n 1)
  [ "$actual" = "$1" ] || { echo "expected '$1', but got '$actual'"; exit 1; }
}

expect_exit() {
  code=0
  "$PROGRAM" "$2" > out 2> err || code=$?
  [ "$code" = "$1" ] || { echo "$2: expected exit code $1, but got $code: $(cat err)"; exit 1; }
}

# Prints a script that names the panels P0 to P299, and goes on with what this awk code prints.
among_300() {
  awk 'BEGIN { printf "panels"; for (i = 0; i < 300; i++) printf " P%d", i; print "" }'
  awk "BEGIN { $1 }"
}

# 300 buildings go dark one by one, with a change after each.
among_300 '
  for (i = 299; i > 0; i--) { print "off P" i; print "change P0 06:00", i / 10 }
' > shrink
expect_exit 0 shrink
expect_last "P0 committed timetable 299: 06:00 0.1°C."

# The same with automatic regroups and no change between, and then they all come back.
among_300 '
  print "change P0 06:00 21"; print "auto on"
  for (i = 299; i > 0; i--) print "off P" i
  for (i = 1; i < 300; i++) print "on P" i
  print "auto off"; print "split P0"; print "regroup P1"
' > regroup
expect_exit 0 regroup
everyone_else=$(awk 'BEGIN { printf "P1"; for (i = 2; i < 299; i++) printf ", P%d", i }')
expect_last "$everyone_else and P299 committed timetable 600: 06:00 21°C."

# Each of 300 buildings is preferred in turn, and all but the last of them then go dark.
among_300 '
  print "change P0 06:00 21"; print "auto on"
  for (i = 0; i < 300; i++) print "prefer P" i
  for (i = 0; i < 299; i++) print "off P" i
  print "change P299 22:00 16"
' > prefer
expect_exit 0 prefer
expect_last "P299 committed timetable 600: 06:00 21°C, 22:00 16°C."

# A long run, from standard input.
awk 'BEGIN { print "panels A B C D E"; for (i = 0; i < 20000; i++) print "change C 06:00 21" }' |
  "$PROGRAM" > out
expect_last "A, B, C, D and E committed timetable 20000: 06:00 21°C."

# One leader sends 20,000 attempts at the same timetable.
awk 'BEGIN {
  print "panels A B C"; for (i = 0; i < 20000; i++) print "change A 06:00 21 until attempt"
  print "regroup A until commit"; print "off B C"; print "status"
}' > retries
expect_exit 0 retries
grep -qxF "  It remembers A's attempt at timetable 1 (try 20001)." out

# A failed attempt is carried forward through 20,000 interrupted ones that D and E never hear of.
awk 'BEGIN {
  print "panels A B C D E\nchange A 06:00 30 until attempt\noff E\nresume\noff D\nregroup A"
  for (i = 0; i < 20000; i++) print "regroup A until attempt\noff C\nresume\nregroup A\non C\nregroup A"
  print "on D\nregroup A until attempt\noff B C\nresume\noff A\non E"
}' > lineage
expect_exit 0 lineage
expect_last "    But A's attempt at timetable 60003 built on it, so its change may still take effect."

printf 'panels A\noff B\n' > mistake
expect_exit 1 mistake
expect_exit 2 missing
