// What ordinary tasks can observe: each one reads the clock in every tick in which it runs.
import ./machine { TaskId, Ticks }
import ./run { Run }

// A task ran without a break, and read each time from `first` to `last`.
pub data Stretch { task: TaskId, first: Ticks, last: Ticks }

// Simulates some ticks, and passes on each stretch as it ends.
pub fn each_stretch<E>(edit run: Run, ticks: Ticks, handle: fn(Stretch) fails E) {
  var open: Stretch? = none
  for _ in 0..ticks {
    now = run.processor().now
    observer = run.tick().observer()
    if edit open is some(stretch) and observer == stretch.task {
      stretch.last = now
      continue
    }

    if open is some(ended) { handle(ended) }
    open = observer.map(task => Stretch { task, first: now, last: now })
  }

  if open is some(ended) { handle(ended) }
}
