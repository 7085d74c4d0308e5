// The *busiest run* is what the unprotected scheduler does when every confidential task always has
// work, and the switch is the machine's longest. It depends only on the declarations, so ordinary
// tasks learn nothing from being given its ticks.
import ./machine { Machine, Ticks }
import ./processor { Processor, Step, cleanup_owed_after }
import ./unprotected

// The first steps of the busiest run.
pub spec fn busiest_run(machine: Machine, ticks: Int) -> [Step] {
  claim result.size == max(ticks, 0)

  if ticks <= 0 { return [] }
  before = busiest_run(machine, ticks - 1)
  before + [
    unprotected.step_after(machine, machine.longest_switch, before, machine.tasks.map(_ => true)),
  ]
}

pub spec fn busiest_step(machine: Machine, tick: Int) -> Step {
  unprotected.step_after(
    machine,
    machine.longest_switch,
    busiest_run(machine, tick),
    machine.tasks.map(_ => true),
  )
}

// Plays the busiest run on counters of its own. It never hears about real work.
pub type BusiestRun { pub readonly processor: Processor, all_busy: List<Bool> }
  claim @all_busy == @processor.machine.tasks.map(_ => true)
  claim @processor.switch == @processor.machine.longest_switch
  claim @processor.history == busiest_run(@processor.machine, @processor.now)

pub fn BusiestRun.new(machine: Machine) -> BusiestRun {
  BusiestRun {
    processor: Processor(machine, machine.longest_switch),
    all_busy: machine.tasks.map(_ => true),
  }
}

// Plays the next tick, and returns its step.
pub fn BusiestRun.tick(edit self) -> Step {
  spec start = (old @processor)
  claim @processor.machine == start.machine and @processor.now == start.now + 1
  claim result == busiest_step(start.machine, start.now) and start.allows(result)

  unprotected.tick(edit @processor, @all_busy)
}

// Plays up to `most` ticks, but stops before one that's an ordinary task's.
pub fn BusiestRun.play_until_ordinary(edit self, most: Ticks) {
  spec start = (old @processor)
  claim @processor.machine == start.machine and start.now <= @processor.now <= start.now + most
  claim every tick in start.now..@processor.now {
    busiest_step(start.machine, tick) is not :ordinary(_)
  }

  claim @processor.now == start.now + most
    or busiest_step(start.machine, @processor.now) is :ordinary(_)

  for _ in 0..most {
    step = unprotected.next_step(@processor, @all_busy)
    if step is :ordinary(_) { return }
    @processor.execute(step)
  }
}

// The busiest run has no ordinary tick until it has had time for the cleanup that's owed.
pub proof fn cleanup_comes_first(machine: Machine, from: Int, to: Int) {
  require from >= 0

  spec owed = cleanup_owed_after(busiest_run(machine, from), machine.longest_switch)
  claim if from <= to {
    cleanup_owed_after(busiest_run(machine, to), machine.longest_switch) >= owed - (to - from)
  }

  claim if from <= to and busiest_step(machine, to) is :ordinary(_) { to - from >= owed }

  if from < to { cleanup_comes_first(machine, from, to - 1) }
}
