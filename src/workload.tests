test "a task has work from a job's arrival until it's done" {
  var workload = Workload([JobLine { task: 1, at: 3, work: 2 }], 2)
  workload.admit(2)
  expect workload.has_work == [false, false]

  workload.admit(3)
  workload.work_on(1)
  expect workload.has_work == [false, true]

  workload.work_on(1)
  workload.admit(4)
  expect workload.has_work == [false, false]
}

test "the largest jobs pile up exactly" {
  var workload = Workload([JobLine { task: 0, at: 0, work: 1 << 56, interval: 1 }], 1)
  workload.admit(999)
  expect workload.backlog[0] == i128(1000) << 56
}

type Small = Int where 1 <= it <= 9

test "jobs in any order arrive when their lines say" (drawn: List<(Small, Small, Small?)>) {
  lines = drawn.map(((at, work, interval)) => JobLine { task: 0, at, work, interval })
  var workload = Workload(lines, 1), total = 0
  for now in 0..30 {
    for line in lines {
      is_repeat =
        line.interval is some(interval) and now > line.at and (now - line.at) % interval == 0
      if now == line.at or is_repeat { total += line.work }
    }

    workload.admit(now)
    expect workload.backlog[0] == total
  }
}
