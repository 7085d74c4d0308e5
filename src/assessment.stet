// Judges whether a machine still does an activity's work in time once it's protected.
import ./deadlines { Results }
import ./machine { Length, Machine, Ticks }
import ./score { Score }
import ./workload { Activity }

// All that `deadlines` finds out about an activity.
pub data Assessment {
  unprotected: Results,
  protected: Results,
  shifts: Length,
  ticks_needed: Int?,  // This is none if the runs were long enough.
}

pub spec fn Assessment.is_of(
  self,
  machine: Machine,
  activity: Activity,
  ticks: Ticks,
  shifts: Length,
) -> Bool {
  @unprotected.is_of(machine, :unprotected, activity, ticks, shifts)
    and @protected.is_of(machine, :protected, activity, ticks, shifts)
    and @shifts == shifts
    and @ticks_needed == deadlines.ticks_needed(machine, activity, ticks, shifts)
}

pub fn assess(machine: Machine, activity: Activity, ticks: Ticks, shifts: Length) -> Assessment {
  claim result.is_of(machine, activity, ticks, shifts)

  Assessment {
    unprotected: deadlines.measure(machine, :unprotected, activity, ticks, shifts),
    protected: deadlines.measure(machine, :protected, activity, ticks, shifts),
    shifts,
    ticks_needed: deadlines.ticks_needed(machine, activity, ticks, shifts),
  }
}

pub type Verdict =
  | all_clear
  | missed     // A deadline was missed with protection.
  | too_short  // None was, but the runs ended before some first deadline.

pub fn Assessment.verdict(self) -> Verdict {
  if Score.total(@protected.scores).missed > 0 { return :missed }
  if @ticks_needed is none { :all_clear } else { :too_short }
}
