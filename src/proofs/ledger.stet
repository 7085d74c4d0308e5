part of ledger

// A new tick goes to the first job that can take it, and changes nothing for the jobs before that.
proof fn tick_goes_to_first(
  subject: Subject,
  jobs: [Job],
  ran: [Ticks],
  first: Int,
  worked: Int,
  now: Ticks,
) {
  spec kind = subject.kind

  require has_reached(kind, jobs, ran, first, worked, now), first < jobs.size
  require kind == :confidential
    or (are_periods(jobs) and has_open_period(jobs, ran, now) and not is_due(jobs[first], now))

  claim every index in 0..first {
    outcome_of(subject, jobs, index, ran + [now]) == outcome_of(subject, jobs, index, ran)
  }

  claim if worked + 1 == jobs[first].work {
    outcome_of(subject, jobs, first, ran + [now]).done == now + 1
      and has_reached(kind, jobs, ran + [now], first + 1, 0, now)
  } else {
    has_reached(kind, jobs, ran + [now], first, worked + 1, now)
  }
}
