fn two_tasks(longest_switch: Ticks, switch: Ticks) -> Processor {
  tasks = [
    Task { kind: :confidential, budget: 3, period: 4 },
    Task { kind: :ordinary, budget: 1, period: 6 },
  ]
  Processor(Machine { tasks, longest_switch }, switch)
}

fn Processor.budgets(self) -> List<Ticks> { @accounts.map(account => account.left) }

test "a task pays for its own ticks, and is refilled when its period ends" {
  var processor = two_tasks(longest_switch: 0, switch: 0)
  processor.execute(:ordinary(1))
  processor.execute(:confidential(0))
  processor.execute(:padding)
  expect processor.budgets() == [2, 0]

  processor.execute(:confidential(0))
  expect processor.budgets() == [3, 0]  // What wasn't used isn't carried over.

  processor.execute(:idle)
  processor.execute(:idle)
  expect processor.budgets() == [3, 1] and processor.now == 6
}

test "confidential work leaves cleanup, up to the longest switch" {
  var processor = two_tasks(longest_switch: 2, switch: 2)
  for expected in [1, 2, 2] {
    processor.execute(:confidential(0))
    expect processor.cleanup_owed == expected
  }

  processor.execute(:cleanup)
  expect processor.cleanup_owed == 1
}

test "a shorter switch limits the cleanup, however long the work goes on" {
  switch: Ticks = each(0, 1)
  var processor = two_tasks(longest_switch: 2, switch: switch)
  for _ in 0..3 {
    processor.execute(:confidential(0))
    expect processor.cleanup_owed == switch
  }
}
