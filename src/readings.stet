// What ordinary tasks can observe: each one reads the clock in every tick in which it runs.
import ./machine { TaskId, Ticks }
import ./processor { Step }
import ./run { Run }

// A task ran without a break, and read each time from `first` to `last`.
pub data Stretch { task: TaskId, first: Ticks, last: Ticks }

// The task ran in each of the stretch's ticks, and not in the one just before it.
spec fn Stretch.began_in(self, history: [Step]) -> Bool {
  @first <= @last < history.size
    and (every tick in @first..=@last { history[tick] == :ordinary(@task) })
    and history.get(@first - 1) != Step.ordinary(@task)
}

// Nor did it run in the tick just after.
spec fn Stretch.is_whole_in(self, history: [Step]) -> Bool {
  @began_in(history) and history.get(@last + 1) != Step.ordinary(@task)
}

// Each ordinary step before `end` is in a stretch of its task that has been passed on.
spec fn is_listed_up_to(history: [Step], end: Int) -> Bool {
  every tick, step in history {
    if tick < end and step is :ordinary(task) {
      any pass_on(stretch, _) returned _ {
        stretch.task == task and stretch.first <= tick <= stretch.last
      }
    }
  }
}

// Simulates some ticks of a new run, and passes on each stretch as it ends.
pub fn each_stretch<E>(edit run: Run, ticks: Ticks, handle: fn(Stretch) fails E) {
  proved require run.processor().now == 0
  spec start = old run
  claim run.simulates(start.processor().machine, start.policy(), start.activity)
  claim if succeeds { run.processor().now == ticks }
  claim if fails { pass_on failed _ }

  // Each stretch really happened, and no ordinary tick is left out.
  claim if succeeds {
    every pass_on(stretch, _) returned _ { stretch.is_whole_in(run.processor().history) }
  }

  claim if succeeds { is_listed_up_to(run.processor().history, ticks) }

  // The stretches come in order, so no tick is listed twice.
  claim before pass_on(stretch, _) {
    every pass_on(earlier, _) returned _ { earlier.last < stretch.first }
  }

  var open: Stretch? = none
  for now in 0..ticks {
    spec history = run.processor().history
    spec unlisted = open?.first else now

    invariant run.processor().now == now
    invariant is_listed_up_to(history, unlisted)
    invariant if open is some(stretch) {
      stretch.began_in(history) and stretch.last == now - 1
    } else {
      now == 0 or history[now - 1] is not :ordinary(_)
    }

    invariant every pass_on(stretch, _) returned _ {
      stretch.is_whole_in(history) and stretch.last < min(unlisted, now - 1)
    }

    observer = run.tick().observer()
    if edit open is some(stretch) and observer == stretch.task {
      stretch.last = now
      continue
    }

    if open is some(ended) { pass_on(ended, handle) }
    open = observer.map(task => Stretch { task, first: now, last: now })
  }

  if open is some(ended) { pass_on(ended, handle) }
}

// Claims can't name the calls of `handle` itself, so all of them have to go through here.
fn pass_on<E>(stretch: Stretch, handle: fn(Stretch) fails E) { handle(stretch) }
