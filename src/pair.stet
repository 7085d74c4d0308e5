// Runs two private activities side by side, to see whether ordinary tasks can tell them apart.
import ./busiest { BusiestRun, busiest_step }
import ./machine { Machine, TaskId, Ticks }
import ./processor { Step, runs }
import ./run { Policy, Run }
import ./tally { Tally }
import ./workload { Activity }

pub data Side { run: Run, tally: Tally }

// At this tick, these ordinary tasks ran in the two runs.
pub data Difference { tick: Ticks, first: TaskId?, second: TaskId? }

pub type Pair {
  pub readonly first: Side,
  pub readonly second: Side,
  pub readonly differences: Ticks = 0,
  pub readonly earliest: Difference? = none,
}
  claim @first.run.policy() == @second.run.policy()
  claim @first.run.processor().machine == @second.run.processor().machine
  claim @first.run.processor().now == @second.run.processor().now
  claim @first.tally.describes(history(@first)) and @second.tally.describes(history(@second))
  claim @first.tally.counts_each_task(@first.run) and @second.tally.counts_each_task(@second.run)
  claim @first.tally.splits_padding(@first.run) and @second.tally.splits_padding(@second.run)

  // Every difference that an ordinary task could see is counted.
  claim @differences == count_differences(history(@first), history(@second))
  claim (@earliest is none) == (@differences == 0)

  // The runs look the same up to the difference that's reported, or to the end if there's none.
  claim every tick in 0..(@earliest?.tick else history(@first).size) {
    observer_at(@first, tick) == observer_at(@second, tick)
  }
  claim if @earliest is some(difference) {
    difference.tick < history(@first).size
      and difference.first == observer_at(@first, difference.tick)
      and difference.second == observer_at(@second, difference.tick)
      and difference.first != difference.second
  }

  // **Secrecy.** With protection there's never one, whatever the two activities are.
  claim if @first.run.policy() == :protected { @differences == 0 }

spec fn history(side: Side) -> [Step] { side.run.processor().history }

spec fn observer_at(side: Side, tick: Int) -> TaskId? {
  step = history(side).get(tick) else return none
  step.observer()
}

spec fn count_differences(first: [Step], second: [Step]) -> Int {
  claim result >= 0

  last_of_first = first.last() else return 0
  last_of_second = second.last() else return 0
  count_differences(first[..first.size - 1], second[..second.size - 1])
    + if last_of_first.observer() == last_of_second.observer() { 0 } else { 1 }
}

// Both runs are of this machine under this policy, and each has its own activity.
pub spec fn Pair.simulates(
  self,
  machine: Machine,
  policy: Policy,
  first: Activity,
  second: Activity,
) -> Bool {
  @first.run.simulates(machine, policy, first) and @second.run.simulates(machine, policy, second)
}

pub fn Pair.new(machine: Machine, policy: Policy, first: Activity, second: Activity) -> Pair {
  claim result.simulates(machine, policy, first, second) and result.first.run.processor().now == 0

  Pair {
    first: Side { run: Run(machine, policy, first), tally: Tally(machine) },
    second: Side { run: Run(machine, policy, second), tally: Tally(machine) },
  }
}

// Simulates a tick of both runs, and returns their steps. `busiest` is the busiest run's step.
pub fn Pair.tick(edit self, busiest: Step) -> (Step, Step) {
  proved require busiest == busiest_step(@first.run.processor().machine, @first.run.processor().now)
  claim never allocates  // So a longer run needs no more memory.
  spec start = (old self).first.run
  claim @simulates(
    start.processor().machine,
    start.policy(),
    start.activity,
    (old self).second.run.activity,
  )
  claim @first.run.processor().now == start.processor().now + 1

  tick = @first.run.processor().now
  first = @first.tally.measure_tick(edit @first.run, busiest)
  second = @second.tally.measure_tick(edit @second.run, busiest)
  if first.observer() != second.observer() {
    @differences += 1
    if @earliest is none {
      @earliest = Difference { tick, first: first.observer(), second: second.observer() }
    }
  }

  (first, second)
}

// The same two activities on the same machine, without the protection and with it.
pub type Comparison { pub readonly unprotected: Pair, pub readonly protected: Pair }
  claim @unprotected.first.run.processor().machine == @protected.first.run.processor().machine

// These are the two activities' runs on this machine, under each policy, for this many ticks.
pub spec fn Comparison.is_of(
  self,
  machine: Machine,
  first: Activity,
  second: Activity,
  ticks: Int,
) -> Bool {
  @unprotected.simulates(machine, :unprotected, first, second)
    and @protected.simulates(machine, :protected, first, second)
    and @unprotected.first.run.processor().now == ticks
    and @protected.first.run.processor().now == ticks
}

// For each activity, how many fewer ticks its tasks ran for with protection than without.
pub fn Comparison.shortfalls(self) -> (Int, Int) {
  claim is_shortfall(result.0, @unprotected.first, @protected.first)
  claim is_shortfall(result.1, @unprotected.second, @protected.second)

  (
    shortfall(@unprotected.first, @protected.first),
    shortfall(@unprotected.second, @protected.second),
  )
}

fn shortfall(unprotected: Side, protected: Side) -> Int {
  proved require unprotected.run.processor().machine == protected.run.processor().machine
  proved require unprotected.tally.counts_each_task(unprotected.run)
  proved require protected.tally.counts_each_task(protected.run)
  claim is_shortfall(result, unprotected, protected)

  var total = 0
  for id, ran in unprotected.tally.ran { total += max(ran - protected.tally.ran[id], 0) }
  total
}

// The total is of the tasks that ran less. So no task's loss is hidden by another's gain.
spec fn is_shortfall(total: Int, unprotected: Side, protected: Side) -> Bool {
  ids = range_list(0, unprotected.run.processor().machine.tasks.size)
  total == ids.sum(id => max(ticks_of(unprotected, id) - ticks_of(protected, id), 0))
    and every id in ids { ticks_of(protected, id) + total >= ticks_of(unprotected, id) }
}

spec fn ticks_of(side: Side, id: Int) -> Int {
  task = side.run.processor().machine.tasks.get(id) else return 0
  history(side).count(step => runs(step, id, task.kind))
}

// `watch` is given each tick, with the unprotected pair's steps and then the protected pair's.
pub fn compare(
  machine: Machine,
  first: Activity,
  second: Activity,
  ticks: Ticks,
  watch: fn(Ticks, (Step, Step), (Step, Step)),
) -> Comparison {
  claim result.is_of(machine, first, second, ticks)
  claim result.protected.differences == 0

  var unprotected = Pair(machine, :unprotected, first, second)
  var protected = Pair(machine, :protected, first, second)
  var busiest = BusiestRun(machine)
  for tick in 0..ticks {
    invariant unprotected.simulates(machine, :unprotected, first, second)
    invariant protected.simulates(machine, :protected, first, second)
    invariant unprotected.first.run.processor().now == tick
      and protected.first.run.processor().now == tick

    step = busiest.tick()
    watch(tick, unprotected.tick(step), protected.tick(step))
  }

  Comparison { unprotected: unprotected, protected: protected }
}
