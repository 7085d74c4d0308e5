import ./score { Miss }

fn score_after(kind: Kind, lines: [JobLine], ran: [Ticks]) -> Score {
  var ledger = Ledger(Subject { task: 0, kind, ticks: 20, shift: 0 }, lines)
  for tick in ran { ledger.work(tick) }
  ledger.close()
}

const two_in_five = JobLine { task: 0, at: 0, work: 2, interval: 5 }

test "a confidential task finishes a late job before it starts the next" {
  score = score_after(:confidential, [two_in_five], [0, 11, 12, 13])
  expect (score.jobs, score.done, score.missed) == (4, 2, 4)
  expect score.slowest == 12
}

test "an ordinary task drops each period that's over, with the work that went into it" {
  score = score_after(:ordinary, [two_in_five], [0, 11, 12, 15])
  expect (score.jobs, score.done, score.missed) == (4, 1, 3)
  expect score.slowest == 3
}

test "the first miss can be a job that's far back in the queue" {
  lines = [
    JobLine { task: 0, at: 0, work: 9, within: 9 },
    JobLine { task: 0, at: 1, work: 1, within: 2 },
  ]
  expect score_after(:confidential, lines, [0]).first_miss
    == Miss { shift: 0, due: 3, task: 0, arrived: 1 }
}
