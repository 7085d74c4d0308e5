import ./machine { Kind, Task }
import ./model
import ./samples { confidential, ordinary, schedule }

test "unused budget and the switch are padded for a lower priority" {
  machine = Machine { tasks: [confidential(3, 8), ordinary(2, 8)], longest_switch: 2 }
  expect schedule(machine, :protected, ["", ""], 8) == "=====bb."
  expect schedule(machine, :protected, ["x", ""], 8) == "A~===bb."
  expect schedule(machine, :protected, ["xxx", ""], 8) == "AAA~~bb."
}

test "the switch is padded only to the cleanup that the budget could leave" {
  machine = Machine { tasks: [confidential(1, 8), ordinary(2, 8)], longest_switch: 5 }
  expect schedule(machine, :protected, ["", ""], 8) == "==bb...."
}

test "other confidential work fills unused budget, and pays with its own" {
  tasks = [confidential(4, 12), ordinary(2, 12), confidential(2, 12)]
  machine = Machine { tasks, longest_switch: 1 }
  expect schedule(machine, :protected, ["x", "", "xxxxxxxxxxxx"], 12) == "ACC~=bb....."
}

test "confidential tasks keep their priorities" {
  machine = Machine { tasks: [confidential(2, 8), confidential(3, 8)], longest_switch: 1 }
  expect schedule(machine, :protected, [".xxxxxxx", "xxxxxxxx"], 8) == "BAABB~.."
}

test "nothing is padded if the confidential tasks fit between the ordinary ones" {
  machine = Machine { tasks: [ordinary(2, 8), confidential(3, 8)], longest_switch: 2 }
  expect schedule(machine, :protected, ["", ""], 10) == "aa......aa"
  expect schedule(machine, :protected, ["", "...xxxxx"], 10) == "aa.BBB~~aa"
}

test "a higher priority is padded if it could preempt confidential work" {
  machine = Machine { tasks: [ordinary(1, 4), confidential(3, 8)], longest_switch: 2 }
  expect schedule(machine, :protected, ["", ""], 8) == "a...==a."
  expect schedule(machine, :protected, ["", "..xx"], 8) == "a.BB~~a."
}

test "late work waits if its cleanup would delay an ordinary task" {
  machine = Machine { tasks: [ordinary(2, 8), confidential(3, 8)], longest_switch: 2 }
  expect schedule(machine, :protected, ["", ".....xxxxxx"], 11) == "aa...B~=aaB"
}

test "a lower confidential task's cleanup delays a higher one, but never an ordinary one" {
  tasks = [confidential(1, 10), ordinary(1, 10), confidential(3, 10)]
  machine = Machine { tasks, longest_switch: 3 }
  expect schedule(machine, :protected, ["..........xxxx", "", ".......xxx"], 14) == "==b....CC~~=bA"
}

test "lower confidential work doesn't take the cleanup that an ordinary task is waiting for" {
  tasks = [confidential(1, 3), ordinary(2, 10), confidential(1, 3)]
  machine = Machine { tasks, longest_switch: 2 }

  // If C took tick 10, there'd be no time to clean up after A at tick 12, and 13 would be padded.
  busy = "x".repeat(15)
  expect schedule(machine, :protected, [busy, "", busy], 15) == "A~bA~bAC~A~~A~b"
}

test "a shorter switch never lets an ordinary task start sooner, even at full load" {
  machine = Machine { tasks: [confidential(4, 10), ordinary(2, 10)], longest_switch: 3 }
  busy = "x".repeat(10)
  expect schedule(machine, :protected, [busy, ""], 10, switch: 3) == "AAAA~~~bb."
  expect schedule(machine, :protected, [busy, ""], 10, switch: 1) == "AAAA~==bb."
  expect schedule(machine, :protected, [busy, ""], 10, switch: 0) == "AAAA===bb."
}

test "lower confidential work uses the time saved without a break" {
  tasks = [confidential(5, 12), ordinary(1, 12), confidential(4, 12)]
  machine = Machine { tasks, longest_switch: 5 }
  busy = "x".repeat(12)
  expect schedule(machine, :protected, [busy, "", busy], 12, switch: 5) == "AAAAA~~~~~bC"
  expect schedule(machine, :protected, [busy, "", busy], 12, switch: 3) == "AAAAACC~~~bC"
  expect schedule(machine, :protected, [busy, "", busy], 12, switch: 1) == "AAAAACCCC~b."
  expect schedule(machine, :protected, [busy, "", busy], 12, switch: 0) == "AAAAACCCC=b."
}

test "with a shorter switch, late work goes on closer to an ordinary task's turn" {
  machine = Machine { tasks: [ordinary(2, 8), confidential(3, 8)], longest_switch: 2 }
  expect schedule(machine, :protected, ["", ".....xxxxxx"], 11, switch: 1) == "aa...BB~aaB"
  expect schedule(machine, :protected, ["", ".....xxxxxx"], 11, switch: 0) == "aa...BBBaaB"
}

test "with no ordinary task, late work runs at once" {
  machine = Machine { tasks: [confidential(4, 8)], longest_switch: 1000 }
  expect schedule(machine, :protected, ["....xxxxxxxxxxxx"], 16) == "....AAAAAAAA~~~~"
}

test "a machine with no tasks idles" {
  expect schedule(Machine { tasks: [], longest_switch: 2 }, :protected, [], 3) == "..."
}

// The tests below judge whole runs by their steps alone, and use none of the kernel's counters.

type Small = Int where 1 <= it <= 9
type Switch = Int where 0 <= it <= 4

// These drive the kernel in ways that no scenario can, and so that drawn.tests' Drawn can't. A
// budget may be longer than its period, and work comes and goes in any tick, whether or not it was
// done.
data ErraticTask { kind: Kind, budget: Small, period: Small, first_work: u64, second_work: u64 }
type ErraticTasks = List<ErraticTask> where it.size <= 5

const run_length = 64  // Each bit of a `first_work` or a `second_work` is one tick.

fn machine_of(drawn: [ErraticTask], longest_switch: Ticks) -> Machine {
  tasks = drawn.map(task => Task { kind: task.kind, budget: task.budget, period: task.period })
  Machine { tasks, longest_switch }
}

fn kernel_steps(machine: Machine, work: [u64], switch: Ticks? = none) -> List<Step> {
  var kernel = Kernel(machine, switch else machine.longest_switch), steps = List<Step>()
  for tick in 0..run_length {
    steps.push(kernel.tick(work.map(bits => (bits >> tick) & 1 == 1)))
  }

  steps
}

test "two activities look the same to ordinary tasks" (drawn: ErraticTasks, switch: Switch) {
  machine = machine_of(drawn, switch)
  first = kernel_steps(machine, drawn.map(task => task.first_work))
  for own_switch in 0..=switch {
    second = kernel_steps(machine, drawn.map(task => task.second_work), own_switch)
    for tick in 0..run_length {
      if first[tick] is :ordinary(_) or second[tick] is :ordinary(_) {
        expect first[tick] == second[tick]
      }
    }
  }
}

test "no period has more confidential work than its budget" (drawn: ErraticTasks, switch: Switch) {
  steps = kernel_steps(machine_of(drawn, switch), drawn.map(task => task.first_work))
  for id, task in drawn {
    for period in steps.chunks(task.period) {
      expect period.count(step => step == :confidential(id)) <= task.budget
    }
  }
}

test "ordinary tasks lose only what busy confidential ones would take" (
  drawn: ErraticTasks,
  switch: Switch,
) {
  machine = machine_of(drawn, switch)
  busiest = model.busiest_run(machine, run_length)
  for tick, step in kernel_steps(machine, drawn.map(task => task.first_work)) {
    if busiest[tick] is :ordinary(_) { expect step == busiest[tick] }
  }
}

test "protection changes nothing if every confidential task is always busy" (
  drawn: ErraticTasks,
  switch: Switch,
) {
  machine = machine_of(drawn, switch)
  expect kernel_steps(machine, drawn.map(_ => u64.max_value()))
    == model.busiest_run(machine, run_length)
}

test "nothing is padded on a machine with only one kind of task" (
  drawn: ErraticTasks,
  kind: Kind,
  switch: Switch,
) {
  machine = machine_of(drawn.map(task => ErraticTask { ..task, kind }), switch)
  expect not kernel_steps(machine, drawn.map(task => task.first_work)).has(:padding)
}
