// A task's jobs, in the order that it works on them. Only the next arrival of each job line is
// stored, so jobs that pile up take no memory.
part proofs/queue

import ./machine { Length, Ticks }
import ./workload { JobLine }

// The work that a job line brings each time that it arrives. `due` is its deadline, if it has one.
pub data Job { at: Ticks, work: Length, due: Int? }

// Every job that arrives before `end`, in order of arrival and then of their lines.
pub spec fn jobs_before(lines: [JobLine], end: Ticks) -> [Job] {
  claim every job in result { job.at < end }

  if end == 0 { return [] }
  jobs_before(lines, end - 1) + jobs_at(lines, end - 1)
}

pub spec fn jobs_at(lines: [JobLine], tick: Ticks) -> [Job] {
  claim every job in result { job.at == tick }

  last = lines.last() else return []
  earlier = jobs_at(lines[..lines.size - 1], tick)
  if arrives(last, last.at, tick) { earlier + [job_of(last, tick)] } else { earlier }
}

// Whether a line that arrives at `from` brings a job at `tick`, which may be that very one.
pub spec fn arrives(line: JobLine, from: Int, tick: Int) -> Bool {
  decreases max(tick - from, 0)

  if tick <= from { return tick == from }
  line.interval is some(interval) and arrives(line, from + interval, tick)
}

pub spec fn job_of(line: JobLine, at: Ticks) -> Job {
  if line.within is some(limit) { return Job { at, work: line.work, due: at + limit } }
  if line.interval is some(interval) { return Job { at, work: line.work, due: at + interval } }
  Job { at, work: line.work, due: none }
}

// The first arrival of a line that's still in the queue. `line` is the line's position.
data Next { at: Int, line: Size }

// A place in the order of jobs, which is just before any job of this line at this tick.
data Place { at: Ticks, line: Size }

pub type Queue {
  pub readonly lines: List<JobLine>,
  pub readonly end: Ticks,
  heap: Heap<Next>,
  front: ProofOnly<Place>,  // The jobs before this place have been removed.
}
  claim is_heap(@heap.items(), is_earlier) and @front.line <= @lines.size
  claim jobs_ahead_of(@lines, @front).is_prefix_of(jobs_before(@lines, @end))
  claim every next in @heap.items() { next.at >= 0 and next.line < @lines.size }

  // Each job that hasn't been removed is still to come from the heap, just once.
  claim every tick: Int {
    every line in 0..@lines.size {
      @heap.items().count(next => brings(@lines, next, tick, line))
        == Int(arrives(@lines[line], @lines[line].at, tick) and not is_before(tick, line, @front))
    }
  }

spec fn brings(lines: [JobLine], next: Next, tick: Int, line: Int) -> Bool {
  next.line == line and lines.get(line) is some(job) and arrives(job, next.at, tick)
}

spec fn is_before(tick: Int, line: Int, place: Place) -> Bool {
  tick < place.at or (tick == place.at and line < place.line)
}

spec fn jobs_ahead_of(lines: [JobLine], place: Place) -> [Job] {
  jobs_before(lines, place.at) + jobs_at(lines[..min(place.line, lines.size)], place.at)
}

// The jobs that are still in the queue.
pub spec fn Queue.waiting(self) -> [Job] {
  jobs_before(@lines, @end)[jobs_ahead_of(@lines, @front).size..]
}

fn is_earlier(a: Next, b: Next) -> Bool { a.at < b.at or (a.at == b.at and a.line < b.line) }

// A queue of the jobs that arrive before `end`.
pub fn Queue.new(lines: [JobLine], end: Ticks) -> Queue {
  claim result.waiting() == jobs_before(lines, end)

  firsts = List.filled_by(lines.size, line => Next { at: lines[line].at, line })
  Queue {
    lines,
    end,
    heap: Heap.of(firsts, is_earlier),
    front: proof_only(Place { at: 0, line: 0 }),
  }
}

pub fn Queue.first(self) -> Job? {
  claim result == @waiting().first()

  proof heap_has_first_job(self)
  next = try @heap.peek()
  if next.at >= @end { return none }

  line = @lines[next.line]
  Job { at: next.at, work: line.work, due: line.time_allowed().map(ticks => next.at + ticks) }
}

pub fn Queue.remove_first(edit self) {
  proved require not @waiting().is_empty()
  claim @waiting() == (old self).waiting()[1..]

  proof heap_has_first_job(self)
  next = @heap.peek() else panic("the queue is empty")
  proof first_is_next(self)
  @front = proof_only(Place { at: next.at, line: next.line + 1 })
  if @lines[next.line].interval is some(interval) {
    @heap.replace_first(Next { ..next, at: next.at + interval }, is_earlier)
  } else {
    @heap.pop(is_earlier)
  }
}
