import ./drawn { Drawn }
import ./model
import ./samples { confidential }

test "each task's score is the model's" (drawn: Drawn) {
  (machine, activity, ticks) = (drawn.machine(), drawn.activity(:first), drawn.ticks)
  for policy in Policy.all {
    fates = model.fates(machine, activity.lines, model.steps_of(machine, policy, activity, ticks))
    scores = measure(machine, policy, activity, ticks, shifts: 1).scores
    expect scores.size == machine.tasks.size
    for id, score in scores {
      own = fates.filter(fate => fate.task == id)
      expect score.jobs == own.size
      expect score.done == own.count(fate => fate.done is not none)
      expect score.missed == own.count(fate => fate.is_missed(ticks))
      expect score.slowest == model.slowest(own)
      expect score.first_miss?.arrived == model.first_miss(own, ticks)?.arrived
    }
  }
}

test "with protection, an ordinary task's score is the same for any two activities" (drawn: Drawn) {
  first =
    measure(drawn.machine(), :protected, drawn.activity(:first), drawn.ticks, shifts: 3).scores
  second =
    measure(drawn.machine(), :protected, drawn.activity(:second), drawn.ticks, shifts: 3).scores
  for id, task in drawn.machine().tasks {
    if task.kind == :ordinary { expect figures(first[id]) == figures(second[id]) }
  }
}

fn figures(score: Score) -> (Int, Int, Int, Int?) {
  (score.jobs, score.done, score.missed, score.slowest)
}

test "the largest jobs pile up, and each of them is missed" {
  machine = Machine { tasks: [confidential(1, 1)], longest_switch: 0 }
  lines = [JobLine { task: 0, at: 0, work: 1 << 56, interval: 1 }]
  expect figures(measure(machine, each(Policy.all), Activity { lines }, 1000, shifts: 1).scores[0])
    == (1000, 0, 1000, none)
}

test "a job that's shifted out of the run isn't counted, however late it was written" {
  machine = Machine { tasks: [confidential(1, 1)], longest_switch: 0 }
  lines = [JobLine { task: 0, at: 1, work: 1 }, JobLine { task: 0, at: 1 << 56, work: 1 }]
  expect figures(measure(machine, each(Policy.all), Activity { lines }, 3, shifts: 5).scores[0])
    == (2, 2, 0, 1)
}

test "a first deadline counts even if no run could be long enough to reach it" {
  machine = Machine { tasks: [confidential(1, 1)], longest_switch: 0 }
  lines = [JobLine { task: 0, at: 1 << 56, work: 1, within: 1 << 56 }]
  expect ticks_needed(machine, Activity { lines }, 1 << 56, shifts: 1 << 56) == 3 * (1 << 56) - 1
}
