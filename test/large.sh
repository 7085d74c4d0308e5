#!/bin/sh
# Runs the built program, $PROGRAM, on a long run, many tasks, a wide chart and the largest numbers.
set -e
. "$(dirname "$0")/helpers.sh"

cat > small <<'END'
switch 2
confidential ballots budget 3 period 10
ordinary payroll budget 2 period 10
activity quiet
activity vote
  job ballots at 0 work 2 every 10
END

expect_exit 0 "$PROGRAM" compare small quiet vote --ticks 20000000 --width 1000000
expect_text out 'With protection, ordinary tasks see the same schedule and clock readings for 20,000,000'
expect_text out 'costs 10,000,000 idle ticks (50.0%) in quiet, and 2,000,000 idle ticks (10.0%) in vote.'

# No claim reaches the printing of a stretch, so check each line of a long listing.
awk 'BEGIN { for (t = 0; t < 5000000; t += 10) printf "payroll %d-%d\n", t + 5, t + 6 }' > expected
expect_exit 0 "$PROGRAM" observe small vote --ticks 5000000
cmp expected out

awk 'BEGIN {
  print "switch 3"
  for (i = 0; i < 2000; i++) {
    print (i % 2 ? "confidential" : "ordinary"), "t" i, "budget", 1 + i % 5, "period", 9000 + 7 * i
  }
  print "activity quiet"
  print "activity busy"
  for (i = 1; i < 2000; i += 2) print "job t" i, "at", 11 * i, "work 3 every", 5000 + 13 * i
}' > crowd

for activity in quiet busy; do
  "$PROGRAM" observe crowd $activity --ticks 50000 > "$activity.protected"
  "$PROGRAM" observe crowd $activity --ticks 50000 --unprotected > "$activity.unprotected"
done
test -s quiet.protected
cmp quiet.protected busy.protected
if cmp -s quiet.unprotected busy.unprotected; then echo "expected a leak without protection"; exit 1; fi

most=72057594037927936
cat > extreme <<END
switch $most
ordinary mail budget 1 period $most
confidential ballots budget $most period $most
ordinary payroll budget $most period $most
activity quiet
activity flood
  job ballots at 0 work $most every 1
  job ballots at $most work $most every $most
activity lighter switch $((most - 1))
  job ballots at 0 work 1000
END

expect_exit 0 "$PROGRAM" compare extreme quiet flood --ticks 100000 --width $most
expect_text out 'costs 99,999 idle ticks (100.0%) in quiet, and 0 idle ticks (0.0%) in flood.'
expect_text out 'tasks fall behind by 99,999 ticks in quiet, and 0 ticks in flood.'
expect_exit 0 "$PROGRAM" compare extreme flood lighter --ticks 100000
expect_text out 'and 97,999 idle ticks (98.0%) in lighter.'

# A miss exits with 1, and a run that's too short with 4. The table's spacing has its own tests.
deadlines() {
  expected_code=$1
  shift
  expect_exit "$expected_code" timeout 60 "$PROGRAM" deadlines "$@"
  tr -s ' ' < out > squeezed
  mv squeezed out
}

deadlines 1 extreme flood --ticks 20000000
expect_text out 'ballots protected 20,000,000 0 20,000,000 -'
expect_text out 'With protection, 20,000,000 deadlines are missed. First: ballots, arrived 0, due 1.'
expect_text out 'it takes 144,115,188,075,855,872 ticks to reach every first deadline.'

deadlines 4 small vote --ticks 10 --shifts 1000000
expect_text out 'payroll protected 1,000,000 1,000,000 0 7'
expect_text out 'it takes 1,000,009 ticks to reach every first deadline.'

# The even tasks are the ordinary ones. In busy, some others get more work than they have budget for.
deadlines 0 crowd quiet --ticks 50000 --shifts 2
grep '^t[0-9]*[02468] protected' out > expected
deadlines 1 crowd busy --ticks 50000 --shifts 2
grep '^t[0-9]*[02468] protected' out | cmp expected -

# Finishing a job mustn't take time for each job line. These are written from last to first.
awk 'BEGIN {
  print "switch 0\nconfidential ballots budget 1 period 2\nactivity many"
  for (i = 399999; i >= 0; i--) print "job ballots at", i, "work 1 within 1000"
}' > many

deadlines 1 many many --ticks 600000
expect_text out 'ballots protected 400,000 300,000 399,000 300,000'
expect_text out 'With protection, 399,000 deadlines are missed. First: ballots, arrived 1000, due 2000.'

# Each activity has its own switch, and the scenario's comes last.
awk 'BEGIN {
  print "confidential ballots budget 3 period 10\nordinary payroll budget 2 period 10"
  for (i = 0; i < 400000; i++) print "activity a" i, "switch", i, "\njob ballots at 0 work 3 every 10"
  print "switch 399999"
}' > switches

expect_exit 0 timeout 60 "$PROGRAM" compare switches a1 a399999 --ticks 5000000
expect_text out 'With protection, ordinary tasks see the same schedule and clock readings for 5,000,000'
expect_text out 'costs 1,000,000 idle ticks (20.0%) in a1, and 0 idle ticks (0.0%) in a399999.'

sed '$s/.*/switch 200000/' switches > too-long
deadlines 2 too-long a0
expect_text err "line 400005: the activity's switch is longer"

# Reading this takes well under a second, unless a line costs more for the lines above it. Each
# part of a line is very long once, and then each kind of line comes many times.
awk 'BEGIN {
  for (long = "0"; length(long) < 8000000; ) long = long long
  print "switch", long "1", "#", long
  print "confidential ballots budget 1 period 10"
  print "ordinary payroll budget 1 period 10"
  print "confidential", long, "budget 1 period 10"
  print "activity quiet"
  print "activity", long
  print "job", long, "at 0 work 1"
  for (i = 0; i < 400000; i++) print "job ballots at", i, "work 1"
  for (i = 0; i < 200000; i++) print "confidential t" i, "budget 1 period 10\n\n# A comment."
  for (i = 0; i < 200000; i++) print "activity a" i "\njob t" i, "at 0 work 1"
}' > wordy

expect_exit 0 timeout 20 "$PROGRAM" observe wordy quiet --ticks 3
expect_text out 'payroll 2-2'
