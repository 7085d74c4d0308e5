// The scheduler that keeps secrets.
//
// Ordinary tasks get exactly the ticks that they'd get in the *busiest run*, which is what the
// unprotected scheduler does when every confidential task always has work. That run depends only on
// the declarations. The gaps between those ticks are filled with the confidential work that there
// really is, then with its cleanup, and last with padding.
import ./machine { Machine, Ticks }
import ./processor { Processor, Step }
import ./unprotected

pub type Kernel {
  pub readonly processor: Processor,

  // A second set of counters, which plays the busiest run ahead of the processor and waits at its
  // next ordinary tick. It never hears about real work.
  scout: Processor,
  all_busy: List<Bool>,
}

pub fn Kernel.new(machine: Machine) -> Kernel {
  Kernel {
    processor: Processor(machine),
    scout: Processor(machine),
    all_busy: machine.tasks.map(_ => true),
  }
}

// Chooses the next step and executes it. `has_work` says which confidential tasks want to run.
pub fn Kernel.tick(edit self, has_work: [Bool]) -> Step {
  require has_work.size == @processor.accounts.size
  claim never allocates

  // Cleanup grows by at most one tick in each tick, so two steps keep the scout far enough ahead.
  look_ahead(edit @scout, @all_busy)
  look_ahead(edit @scout, @all_busy)

  gap = @scout.now - @processor.now
  step = if gap > 0 {
    fill_gap(@processor, has_work, ticks_after: gap - 1)
  } else {
    advance(edit @scout, @all_busy)
  }

  @processor.execute(step)
  step
}

// Moves the scout on by a tick, unless that tick is an ordinary task's.
fn look_ahead(edit scout: Processor, all_busy: [Bool]) {
  step = unprotected.next_step(scout, all_busy)
  if step is not :ordinary(_) { scout.execute(step) }
}

fn advance(edit scout: Processor, all_busy: [Bool]) -> Step {
  step = unprotected.next_step(scout, all_busy)
  scout.execute(step)
  step
}

// Chooses the step for a tick that no ordinary task gets. Nor does one get the next `ticks_after`.
fn fill_gap(processor: Processor, has_work: [Bool], ticks_after: Ticks) -> Step {
  var is_anyone_ready = false
  for id, task in processor.machine.tasks {
    if not processor.is_ready(id, has_work) { continue }
    if task.kind == :confidential and processor.dirty_after_work() <= ticks_after {
      return :confidential(id)
    }

    is_anyone_ready = true
  }

  if processor.dirty > 0 { :cleanup } else if is_anyone_ready { :padding } else { :idle }
}
