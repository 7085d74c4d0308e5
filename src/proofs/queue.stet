part of queue

// Moving on from one place to another only adds jobs, and only those that arrive between the two.
proof fn jobs_between(lines: [JobLine], from: Place, to: Place) {
  require from.line <= lines.size, to.line <= lines.size, not is_before(to.at, to.line, from)
  decreases (to.at, to.line)
  claim jobs_ahead_of(lines, from).is_prefix_of(jobs_ahead_of(lines, to))
  claim if is_quiet(lines, from, to) { jobs_ahead_of(lines, from) == jobs_ahead_of(lines, to) }

  if from == to { return }
  if to.line > 0 {
    jobs_between(lines, from, Place { at: to.at, line: to.line - 1 })
  } else {
    jobs_between(lines, from, Place { at: to.at - 1, line: lines.size })
  }
}

spec fn is_quiet(lines: [JobLine], from: Place, to: Place) -> Bool {
  every tick: Int {
    every line in 0..lines.size {
      if not is_before(tick, line, from) and is_before(tick, line, to) {
        not arrives(lines[line], lines[line].at, tick)
      }
    }
  }
}

// The top of the heap is a job that hasn't been removed, and nothing in the heap comes before it.
proof fn first_is_next(queue: Queue) {
  spec items = queue.heap.items()
  claim if items.first() is some(next) {
    arrives(queue.lines[next.line], queue.lines[next.line].at, next.at)
      and not is_before(next.at, next.line, queue.front)
  }

  claim if items.first() is some(next) {
    every tick: Int {
      every line in 0..queue.lines.size {
        if tick < next.at or (tick == next.at and line < next.line) {
          items.count(other => brings(queue.lines, other, tick, line)) == 0
        }
      }
    }
  }
}

proof fn heap_has_first_job(queue: Queue) {
  spec lines = queue.lines
  claim if queue.heap.items().first() is some(next) and next.at < queue.end {
    removed = jobs_ahead_of(lines, Place { at: next.at, line: next.line + 1 })
    removed == jobs_ahead_of(lines, queue.front) + [job_of(queue.lines[next.line], next.at)]
      and removed.is_prefix_of(jobs_before(lines, queue.end))
  } else {
    queue.waiting().is_empty()
  }

  first_is_next(queue)
  if queue.heap.items().first() is some(next) and next.at < queue.end {
    next_job(lines, queue.front, Place { at: next.at, line: next.line }, queue.end)
  } else {
    no_next_job(lines, queue.front, queue.end)
  }
}

proof fn next_job(lines: [JobLine], front: Place, next: Place, end: Ticks) {
  require front.line <= lines.size, next.line < lines.size <= 1 << 56, next.at < end
  require not is_before(next.at, next.line, front), is_quiet(lines, front, next)
  require arrives(lines[next.line], lines[next.line].at, next.at)

  spec after = Place { at: next.at, line: next.line + 1 }
  claim jobs_ahead_of(lines, after)
    == jobs_ahead_of(lines, front) + [job_of(lines[next.line], next.at)]
  claim jobs_ahead_of(lines, after).is_prefix_of(jobs_before(lines, end))

  jobs_between(lines, front, next)
  jobs_between(lines, after, Place { at: end, line: 0 })
}

proof fn no_next_job(lines: [JobLine], front: Place, end: Ticks) {
  spec last = Place { at: end, line: 0 }

  require front.line <= lines.size, is_quiet(lines, front, last)

  claim jobs_before(lines, end).is_prefix_of(jobs_ahead_of(lines, front))

  if is_before(end, 0, front) {
    jobs_between(lines, last, front)
  } else {
    jobs_between(lines, front, last)
  }
}
