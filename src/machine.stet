// What a machine's tasks declare. All of it is public, so ordinary tasks may know it.

pub type Ticks = Size
pub type Length = Int where 1 <= it <= 1 << 56  // A number of ticks that can't be zero.
pub type TaskId = Size                          // A position in `Machine.tasks`.

pub type Kind = ordinary | confidential

// A task may run for `budget` ticks in each period. Every task's first period starts at tick 0.
pub data Task { kind: Kind, budget: Length, period: Length }

pub data Machine {
  tasks: List<Task>,      // The highest priority comes first.
  longest_switch: Ticks,  // The most cleanup that any activity can leave.
}
