// Helpers for the tests of the schedulers.
import ./machine { Length, Task }
import ./processor { Step }

pub fn ordinary(budget: Length, period: Length) -> Task { Task { kind: :ordinary, budget, period } }

pub fn confidential(budget: Length, period: Length) -> Task {
  Task { kind: :confidential, budget, period }
}

// Writes a step as one character. Task 0 is `a` if it's ordinary and `A` if it's confidential.
pub fn letter(step: Step) -> Char {
  match step {
    :ordinary(id) => Char(u8('a' + id))
    :confidential(id) => Char(u8('A' + id))
    :cleanup => '~'
    :padding => '='
    :idle => '.'
  }
}

// Reads a row of text for each task, which has an `x` at each tick in which the task has work.
pub fn work_at(rows: [Str], tick: Int) -> List<Bool> { rows.map(row => row.get(tick) == 'x') }
