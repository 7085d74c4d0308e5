// Small scenarios for tests to generate: a machine, two activities and the length of the runs.
import ./machine { Kind, Machine, Task }
import ./workload { Activity, JobLine }

// Budgets are small beside periods, so that many machines have spare time, and some have none.
type Budget = Int where 1 <= it <= 4
type Spare = Int where 0 <= it <= 16
type Switch = Int where 0 <= it <= 4
type Start = Int where 0 <= it <= 20
type Work = Int where 1 <= it <= 6
type Interval = Int where 1 <= it <= 20
type RunLength = Int where 1 <= it <= 48

data DrawnLine { at: Start, work: Work, interval: Interval?, within: Interval? }
type DrawnLines = List<DrawnLine> where it.size <= 2

data DrawnTask { kind: Kind, budget: Budget, spare: Spare, first: DrawnLines, second: DrawnLines }
type DrawnTasks = List<DrawnTask> where it.size <= 5

pub type Which = first | second

pub type Drawn {
  tasks: DrawnTasks,
  longest_switch: Switch,
  first_switch: Switch?,
  second_switch: Switch?,
  pub ticks: RunLength,
}

pub fn Drawn.machine(self) -> Machine {
  tasks = @tasks.map(task => {
    Task { kind: task.kind, budget: task.budget, period: task.budget + task.spare }
  })

  Machine { tasks, longest_switch: @longest_switch }
}

pub fn Drawn.activity(self, which: Which) -> Activity {
  var lines = List<JobLine>()
  for id, task in @tasks {
    if task.kind == :ordinary { continue }
    own_lines = if which == :first { task.first } else { task.second }
    for line in own_lines {
      lines.push(JobLine {
        task: id,
        at: line.at,
        work: line.work,
        interval: line.interval,
        within: line.within,
      })
    }
  }

  switch = if which == :first { @first_switch } else { @second_switch }
  Activity { lines, switch: switch.map(ticks => ticks % (@longest_switch + 1)) }
}

// The scenario file. Its tasks are named t0, t1 and so on, and its activities first and second.
pub fn Drawn.file(self) -> Text {
  var file = "switch {@longest_switch}\n"
  for id, task in @machine().tasks {
    file.add("{task.kind.name} t{id} budget {task.budget} period {task.period}\n")
  }

  for which in Which.all {
    activity = @activity(which)
    file.add("activity {which.name}")
    if activity.switch is some(ticks) { file.add(" switch {ticks}") }
    file.add("\n")
    for line in activity.lines {
      file.add("job t{line.task} at {line.at} work {line.work}")
      if line.interval is some(interval) { file.add(" every {interval}") }
      if line.within is some(limit) { file.add(" within {limit}") }
      file.add("\n")
    }
  }

  file
}
