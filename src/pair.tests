import ./samples { confidential, ordinary }

// Compares these jobs with doing nothing.
fn compare_with_rest(jobs: [Job]) -> Comparison {
  machine = Machine { tasks: [confidential(3, 10), ordinary(2, 10)], longest_switch: 1 }
  compare(machine, [], jobs, 30, (_, _, _) => {})
}

test "one tick of confidential work is noticed, unless it's protected" {
  // Without protection, the second period is bb........ and A~bb......
  comparison = compare_with_rest([Job { task: 0, at: 10, work: 1 }])
  expect comparison.unprotected.differences == 4
  expect comparison.unprotected.earliest == Difference { tick: 10, first: 1, second: none }
  expect comparison.protected.differences == 0 and comparison.protected.earliest is none
}

test "work that falls in spare time isn't noticed even without protection" {
  comparison = compare_with_rest([Job { task: 0, at: 5, work: 2 }])
  expect comparison.unprotected.earliest is none
  expect comparison.unprotected.second.tally.ran == [2, 6]
  expect comparison.protected.second.tally.ran == [2, 6]
}

test "protection costs most when there's least confidential work, and nothing at full load" {
  comparison = compare_with_rest([Job { task: 0, at: 0, work: 1000 }])
  expect comparison.protected.first.tally.padding() == 12
  expect comparison.protected.second.tally == comparison.unprotected.second.tally
  expect comparison.unprotected.first.tally.padding() == 0
}
