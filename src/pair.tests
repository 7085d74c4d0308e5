import ./drawn { Drawn }
import ./model
import ./samples { confidential, ordinary }
import ./workload { JobLine }

// Compares these job lines with doing nothing.
fn compare_with_rest(lines: [JobLine]) -> Comparison {
  machine = Machine { tasks: [confidential(3, 10), ordinary(2, 10)], longest_switch: 1 }
  compare(machine, Activity {}, Activity { lines }, 30, (_, _, _) => {})
}

test "one tick of confidential work is noticed, unless it's protected" {
  // Without protection, the second period is bb........ and A~bb......
  comparison = compare_with_rest([JobLine { task: 0, at: 10, work: 1 }])
  expect comparison.unprotected.differences == 4
  expect comparison.unprotected.earliest == Difference { tick: 10, first: 1, second: none }
  expect comparison.protected.differences == 0 and comparison.protected.earliest is none
}

test "work that falls in spare time isn't noticed even without protection" {
  comparison = compare_with_rest([JobLine { task: 0, at: 5, work: 2 }])
  expect comparison.unprotected.earliest is none
  expect comparison.unprotected.second.tally.ran == [2, 6]
  expect comparison.protected.second.tally.ran == [2, 6]
}

test "protection costs most when there's least confidential work, and nothing at full load" {
  comparison = compare_with_rest([JobLine { task: 0, at: 0, work: 1000 }])
  expect comparison.protected.first.tally.padding() == 12
  expect comparison.protected.second.tally == comparison.unprotected.second.tally
  expect comparison.unprotected.first.tally.padding() == 0
}

fn compare_drawn(drawn: Drawn, policy: Policy) -> Pair {
  comparison = compare(
    drawn.machine(),
    drawn.activity(:first),
    drawn.activity(:second),
    drawn.ticks,
    (_, _, _) => {},
  )
  match policy {
    :unprotected => comparison.unprotected
    :protected => comparison.protected
  }
}

fn expect_figures(side: Side, machine: Machine, lines: [JobLine], steps: [Step]) {
  tally = side.tally
  for id in 0..machine.tasks.size {
    expect tally.ran[id] == steps.count(step => step == model.own_step(machine, id))
    expect tally.waited(id) == model.waited(machine, lines, steps, id)
  }

  expect (tally.budget_padding, tally.switch_padding) == model.padding(machine, steps)
  expect tally.dropped(side.run) == model.lost_work(machine, steps)
}

test "each run's figures, and the differences between them, are the model's" (drawn: Drawn) {
  machine = drawn.machine()
  for policy in Policy.all {
    pair = compare_drawn(drawn, policy)
    first = model.steps_of(machine, policy, drawn.activity(:first), drawn.ticks)
    second = model.steps_of(machine, policy, drawn.activity(:second), drawn.ticks)
    expect_figures(pair.first, machine, drawn.activity(:first).lines, first)
    expect_figures(pair.second, machine, drawn.activity(:second).lines, second)

    noticed = model.noticed_ticks(first, second)
    expect pair.differences == noticed.size
    expect pair.earliest == noticed.first().map(tick => {
      Difference { tick, first: model.readers(first)[tick], second: model.readers(second)[tick] }
    })
  }
}

test "one activity's switch changes no step or figure of the other" (drawn: Drawn) {
  (machine, second) = (drawn.machine(), drawn.activity(:second))
  var outcomes = List<(List<(Step, Step)>, Tally, Tally)>()
  for switch in 0..=machine.longest_switch {
    var steps = List<(Step, Step)>()
    first = Activity { ..drawn.activity(:first), switch }
    comparison = compare(machine, first, second, drawn.ticks, (_, unprotected, protected) => {
      steps.push((unprotected.1, protected.1))
    })

    outcomes.push((steps, comparison.unprotected.second.tally, comparison.protected.second.tally))
  }

  for outcome in outcomes { expect outcome == outcomes[0] }
}
