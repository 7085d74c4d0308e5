import ./busiest { BusiestRun }
import ./run { Policy }
import ./samples { confidential, ordinary }
import ./workload { Activity, JobLine }

fn measure(machine: Machine, policy: Policy, lines: [JobLine], ticks: Int) -> (Tally, Run) {
  var run = Run(machine, policy, Activity { lines })
  var tally = Tally(machine)
  var busiest = BusiestRun(machine)
  for _ in 0..ticks { _ = tally.measure_tick(edit run, busiest.tick()) }
  (tally, run)
}

test "padding is counted by what it stands in for" {
  machine = Machine { tasks: [confidential(4, 10), ordinary(2, 10)], longest_switch: 2 }

  // The steps are A~====bb..
  (tally, run) = measure(machine, :protected, [JobLine { task: 0, at: 0, work: 1 }], 10)
  expect tally == Tally {
    ran: [1, 2],
    wanted: [1, 8],
    cleanup: 1,
    budget_padding: 2,
    switch_padding: 2,
    idle: 2,
  }

  expect tally.padding() == 4 and tally.waited(1) == 6 and tally.dropped(run) == 0
}

test "a confidential task that's out of budget is still waiting" {
  machine = Machine { tasks: [confidential(1, 5)], longest_switch: 0 }
  (tally, _) = measure(machine, each(Policy.all), [JobLine { task: 0, at: 0, work: 2 }], 10)
  expect tally.ran == [2] and tally.waited(0) == 4
}

test "on a full machine, protection makes ordinary tasks drop work" {
  machine = Machine { tasks: [confidential(5, 10), ordinary(6, 10)], longest_switch: 1 }
  for (ticks, dropped) in [(9, 0), (10, 2), (19, 2), (20, 4)] {
    (tally, run) = measure(machine, :protected, [], ticks)
    expect tally.dropped(run) == dropped
  }

  (tally, run) = measure(machine, :unprotected, [], 20)
  expect tally.dropped(run) == 0
}

test "lost work is added up over the ordinary tasks, and leaves out unused confidential budget" {
  tasks = [confidential(5, 10), ordinary(6, 10), ordinary(3, 5), confidential(1, 10)]

  // The steps are ======bbbb twice, so b loses 2 ticks twice, and c loses 3 ticks four times.
  (tally, run) = measure(Machine { tasks, longest_switch: 1 }, :protected, [], 20)
  expect tally.ran == [0, 8, 0, 0] and tally.dropped(run) == 16
}
