#!/bin/sh
# Tests the output and exit codes of the built program, $PROGRAM. It runs in an empty folder.
set -e
. "$(dirname "$0")/helpers.sh"

cat > office <<'END'
switch 2
confidential ballots budget 3 period 10
ordinary payroll budget 2 period 10
activity quiet
activity vote
  job ballots at 0 work 2
END

printf 'payroll 5-6\npayroll 15-16\n' > expected
for activity in quiet vote; do
  expect_exit 0 "$PROGRAM" observe office $activity --ticks 20
  diff expected out
done

# What the README says of the scenarios that it links to.
example="$(dirname "$0")/../examples/office.txt"
expect_exit 0 "$PROGRAM" compare "$example" holiday strike-vote
expect_text out 'Without protection, ordinary tasks see a difference in 469 of 1,000 ticks.'
expect_text out 'With protection, ordinary tasks see the same schedule and clock readings'
expect_text out 'Privacy costs 272 idle ticks (27.2%) in holiday, and 34 idle ticks (3.4%) in strike-vote.'
expect_text out 'With protection, tasks fall behind by 8 ticks in holiday, and 1 tick in strike-vote.'

expect_exit 1 "$PROGRAM" deadlines "$(dirname "$0")/../examples/falling-behind.txt" vote
expect_text out 'ballots  protected     100    51      98      491'

example="$(dirname "$0")/../examples/light-work.txt"
expect_exit 0 "$PROGRAM" deadlines "$example" light
expect_exit 1 "$PROGRAM" deadlines "$example" heavy
expect_text out 'With protection, 100 deadlines are missed.'

example="$(dirname "$0")/../examples/light-but-late.txt"
expect_exit 1 "$PROGRAM" deadlines "$example" light
expect_exit 0 "$PROGRAM" deadlines "$example" heavy

example="$(dirname "$0")/../examples/out-of-step.txt"
expect_exit 0 "$PROGRAM" deadlines "$example" vote --shifts 10
sed 's/minutes at 0/minutes at 9/' "$example" > moved
expect_exit 1 "$PROGRAM" deadlines moved vote
expect_text out 'With protection, 198 deadlines are missed. First: ballots'

sed 's/work 2/work 2 within 1/' office > late
expect_exit 1 "$PROGRAM" deadlines late vote
expect_text out 'With protection, 1 deadline is missed. First: ballots, arrived 0, due 1.'

expect_exit 4 "$PROGRAM" deadlines office vote --ticks 9
expect_text out 'The run is too short: it takes 10 ticks to reach every first deadline.'

printf 'switch \377' > damaged
expect_exit 2 "$PROGRAM" observe damaged vote
expect_text err "damaged: the file isn't UTF-8"

expect_exit 2 "$PROGRAM" observe missing vote
expect_text err 'no such file or folder'

if [ -w /dev/full ]; then
  for command in 'observe office vote' 'compare office quiet vote' 'deadlines late vote' \
      'deadlines office vote --ticks 9'; do
    expect_exit 3 sh -c '"$PROGRAM" $0 > /dev/full' "$command"
    expect_text err 'the output is incomplete'
  done
fi

expect_exit 0 "$PROGRAM" --help
expect_text out usage
