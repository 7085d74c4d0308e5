import ./samples { confidential, ordinary }

fn office() -> Machine {
  Machine { tasks: [confidential(3, 10), ordinary(2, 10)], longest_switch: 1 }
}

test "one tick of confidential work is noticed, unless it's protected" {
  // Without protection, the second period is bb........ and A~bb......
  comparison = compare(office(), [], [Job { task: 0, at: 10, work: 1 }], 30)
  expect comparison.unprotected.differences == 4
  expect comparison.unprotected.earliest == Difference { tick: 10, first: 1, second: none }
  expect comparison.protected.differences == 0 and comparison.protected.earliest is none
}

test "work that falls in spare time isn't noticed even without protection" {
  comparison = compare(office(), [], [Job { task: 0, at: 5, work: 2 }], 30)
  expect comparison.unprotected.earliest is none
  expect comparison.unprotected.second.tally.ran == [2, 6]
  expect comparison.protected.second.tally.ran == [2, 6]
}

test "protection costs most when there's least confidential work, and nothing at full load" {
  comparison = compare(office(), [], [Job { task: 0, at: 0, work: 1000 }], 30)
  expect comparison.protected.first.tally.padding() == 12
  expect comparison.protected.second.tally == comparison.unprotected.second.tally
  expect comparison.unprotected.first.tally.padding() == 0
}
