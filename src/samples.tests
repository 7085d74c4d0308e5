// Helpers for the tests of the schedulers.
import ./machine { Length, Machine, Task, Ticks }
import ./processor { Processor, Step }
import ./protected { Kernel }
import ./run { Policy }
import ./unprotected

pub fn ordinary(budget: Length, period: Length) -> Task { Task { kind: :ordinary, budget, period } }

pub fn confidential(budget: Length, period: Length) -> Task {
  Task { kind: :confidential, budget, period }
}

// Writes a step as one character. Task 0 is `a` if it's ordinary and `A` if it's confidential.
pub fn letter(step: Step) -> Char {
  match step {
    :ordinary(id) => Char(u8('a' + id))
    :confidential(id) => Char(u8('A' + id))
    :cleanup => '~'
    :padding => '='
    :idle => '.'
  }
}

pub fn letters(steps: [Step]) -> Text { steps.map(step => "{letter(step)}").join("") }

// The letters of a scheduler's steps. `work` has a row of text for each task, with an `x` at each
// tick in which the task has work.
pub fn schedule(
  machine: Machine,
  policy: Policy,
  work: [Str],
  ticks: Ticks,
  switch: Ticks? = none,
) -> Text {
  work_by_tick = List.filled_by(ticks, tick => work.map(row => row.get(tick) == 'x'))
  match policy {
    :unprotected => {
      var processor = Processor(machine, switch else machine.longest_switch)
      letters(work_by_tick.map(has_work => unprotected.tick(edit processor, has_work)))
    }
    :protected => {
      var kernel = Kernel(machine, switch else machine.longest_switch)
      letters(work_by_tick.map(has_work => kernel.tick(has_work)))
    }
  }
}
