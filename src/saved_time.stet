// A tick is in *saved time* if the activity's switch is shorter than the machine's longest, and the
// tick starts with less cleanup owed than it does in the busiest run.
import ./busiest { BusiestRun }
import ./machine { Machine, Ticks }
import ./processor { Processor }

// Tells which of a run's ticks are in saved time.
pub type SavedTime =
  | longest_switch              // None are, so there's nothing to track.
  | shorter_switch(BusiestRun)  // This is played level with the run, to tell what it owes now.

pub fn SavedTime.new(machine: Machine, switch: Ticks) -> SavedTime {
  if switch == machine.longest_switch { return :longest_switch }
  :shorter_switch(BusiestRun(machine))
}

// It's for this processor's machine and switch, and has reached the same tick.
pub spec fn SavedTime.is_level_with(self, processor: Processor) -> Bool {
  match self {
    :longest_switch => processor.switch == processor.machine.longest_switch
    :shorter_switch(busiest) => processor.switch < processor.machine.longest_switch
      and busiest.processor.machine == processor.machine
      and busiest.processor.now == processor.now
  }
}

pub fn SavedTime.includes_next_tick(self, processor: Processor) -> Bool {
  proved require @is_level_with(processor)

  self is :shorter_switch(busiest) and processor.cleanup_owed < busiest.processor.cleanup_owed
}

// Keeps up with a run that has just spent a tick.
pub fn SavedTime.tick(edit self) {
  if edit self is :shorter_switch(busiest) { _ = busiest.tick() }
}
