import ./drawn { Drawn }
import ./model
import ./samples { confidential, letters, ordinary }

fn steps_of(machine: Machine, policy: Policy, activity: Activity, ticks: Int) -> List<Step> {
  var run = Run(machine, policy, activity), steps = List<Step>()
  for _ in 0..ticks { steps.push(run.tick()) }
  steps
}

const two_tasks = Machine { tasks: [confidential(2, 6), ordinary(2, 6)], longest_switch: 1 }

test "a job that's larger than the budget carries on in the next period" {
  activity = Activity { lines: [JobLine { task: 0, at: 0, work: 3 }] }
  expect letters(steps_of(two_tasks, :unprotected, activity, 18)) == "AA~bb.A~bb..bb...."
  expect letters(steps_of(two_tasks, :protected, activity, 18)) == "AA~bb.A~=bb.===bb."
}

test "a job can run in the tick in which it arrives" {
  activity = Activity { lines: [JobLine { task: 0, at: 1, work: 1, interval: 6 }] }
  expect letters(steps_of(two_tasks, :unprotected, activity, 18)) == "bA~b..bA~b..bA~b.."
  expect letters(steps_of(two_tasks, :protected, activity, 18)) == "=A~bb.=A~bb.=A~bb."
}

test "a task can use two periods' budgets back to back" {
  machine = Machine { tasks: [confidential(3, 10)], longest_switch: 1 }
  activity = Activity { lines: [JobLine { task: 0, at: 7, work: 6 }] }
  expect steps_of(machine, each(Policy.all), activity, 13)[7..]
    .all(step => step == :confidential(0))
}

test "every step of a run is the model's" (drawn: Drawn) {
  (machine, activity) = (drawn.machine(), drawn.activity(:first))
  for policy in Policy.all {
    expect steps_of(machine, policy, activity, drawn.ticks)
      == model.steps_of(machine, policy, activity, drawn.ticks)
  }
}

// Few drawn runs have work that could use saved time, so this adds a lowest task that always has
// some.
test "with lower work waiting, every step is the model's, whatever the switch" (drawn: Drawn) {
  var machine = drawn.machine(), lines = drawn.activity(:first).lines
  lines.push(JobLine { task: machine.tasks.size, at: 0, work: drawn.ticks })
  machine.tasks.push(confidential(4, 9))
  for switch in 0..=machine.longest_switch {
    activity = Activity { lines, switch }
    expect steps_of(machine, :protected, activity, drawn.ticks)
      == model.steps_of(machine, :protected, activity, drawn.ticks)
  }
}

// Generated switches are short, so this is where the kernel has to look far ahead.
test "with a long switch, every step is the model's, whenever the work arrives" {
  tasks = [confidential(12, 50), ordinary(3, 40), confidential(20, 70)]
  machine = Machine { tasks, longest_switch: each(9, 30) }
  lines = [JobLine { task: 0, at: each(0..50), work: 12 }, JobLine { task: 2, at: 30, work: 25 }]
  activity = Activity { lines, switch: each(none, 6) }
  expect steps_of(machine, :protected, activity, 150)
    == model.steps_of(machine, :protected, activity, 150)
}

// The owner has settled that this stays, because a cure would pad ticks that nobody could notice,
// or delay ordinary tasks more.
test "a lower confidential task's late work can cost a higher one every second period" {
  tasks = [confidential(1, 10), ordinary(8, 20), confidential(3, 20)]
  machine = Machine { tasks, longest_switch: 3 }
  lines = [
    JobLine { task: 0, at: 0, work: 1, interval: 10 },
    JobLine { task: 2, at: 17, work: 2, interval: 20 },
  ]

  expect steps_of(machine, :unprotected, Activity { lines }, 1000)
      .count(step => step == :confidential(0))
    == 100
  expect steps_of(machine, :protected, Activity { lines }, 1000)
      .count(step => step == :confidential(0))
    == 51
}

// So no time is set aside that confidential tasks could never use.
test "on any machine, there's an activity that protection costs nothing" (drawn: Drawn) {
  machine = drawn.machine()
  var lines = List<JobLine>()
  for at, step in model.busiest_run(machine, drawn.ticks) {
    if step is :confidential(task) { lines.push(JobLine { task, at, work: 1 }) }
  }

  steps = steps_of(machine, :protected, Activity { lines }, drawn.ticks)
  expect not steps.has(:padding)
  expect steps == steps_of(machine, :unprotected, Activity { lines }, drawn.ticks)
}

test "no run cleans up for longer than its activity's switch" (drawn: Drawn) {
  (machine, activity) = (drawn.machine(), drawn.activity(:first))
  most = activity.switch else machine.longest_switch
  for policy in Policy.all {
    for stretch in steps_of(machine, policy, activity, drawn.ticks).chunks_by(step => step) {
      if stretch[0] == :cleanup { expect stretch.size <= most }
    }
  }
}
