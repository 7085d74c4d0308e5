fn drained(lines: [JobLine], end: Ticks) -> List<Job> {
  var queue = Queue(lines, end), jobs = List<Job>()
  while queue.first() is some(job) {
    jobs.push(job)
    queue.remove_first()
  }

  jobs
}

test "jobs come in order of arrival, and then of their lines" {
  lines = [
    JobLine { task: 0, at: 4, work: 1 },
    JobLine { task: 0, at: 0, work: 2, interval: 4 },
    JobLine { task: 0, at: 4, work: 3, within: 1 },
    JobLine { task: 0, at: 9, work: 4 },
  ]

  expect drained(lines, 9).map(job => (job.at, job.work))
    == [(0, 2), (4, 1), (4, 2), (4, 3), (8, 2)]
}

fn due_times(line: JobLine) -> List<Int?> { drained([line], 10).map(job => job.due) }

test "a job is due as its line says, or else when it next arrives, or else never" {
  line = JobLine { task: 0, at: 2, work: 1 }
  expect due_times(JobLine { ..line, within: 3 }) == [5]
  expect due_times(JobLine { ..line, interval: 5, within: 9 }) == [11, 16]
  expect due_times(JobLine { ..line, interval: 5 }) == [7, 12]
  expect due_times(line) == [none]
}

test "a job can be due after the last tick that a run can have" {
  most = 1 << 56
  expect drained([JobLine { task: 0, at: most - 1, work: most, interval: most }], most)
    == [Job { at: most - 1, work: most, due: 2 * most - 1 }]
}
