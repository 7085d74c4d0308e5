// A task's jobs, in the order that it works on them. Only the next arrival of each job line is
// stored, so jobs that pile up take no memory.
import ./machine { Length, Ticks }
import ./workload { Job }

// One job, which is one arrival of a job line.
pub data Arrival { at: Ticks, work: Length, due: Int? }

// The first arrival of a line that's still in the queue. `line` is the line's position.
data Next { at: Int, line: Size, job: Job }

pub type Queue { heap: Heap<Next> }

fn is_earlier(a: Next, b: Next) -> Bool { a.at < b.at or (a.at == b.at and a.line < b.line) }

pub fn Queue.new(lines: [Job]) -> Queue {
  firsts = List.filled_by(lines.size, line => Next { at: lines[line].at, line, job: lines[line] })
  Queue { heap: Heap.of(firsts, is_earlier) }
}

// The first job in the queue, if it arrives before `end`.
pub fn Queue.first_before(self, end: Ticks) -> Arrival? {
  next = try @heap.peek()
  if next.at >= end { return none }

  allowed = next.job.within else next.job.interval
  Arrival { at: next.at, work: next.job.work, due: allowed.map(ticks => next.at + ticks) }
}

pub fn Queue.remove_first(edit self) {
  next = @heap.peek() else panic("the queue is empty")
  if next.job.interval is some(interval) {
    @heap.replace_first(Next { ..next, at: next.at + interval }, is_earlier)
  } else {
    @heap.pop(is_earlier)
  }
}
