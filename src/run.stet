// One run of a machine: a scheduler, and the private activity that it's given.
import ./machine { Machine }
import ./processor { Processor, Step }
import ./protected { Kernel, busiest_step }
import ./unprotected
import ./workload { Job, Workload }

pub type Policy = unprotected | protected

type Scheduler = unprotected(Processor) | protected(Kernel)

pub type Run { scheduler: Scheduler, pub readonly workload: Workload }

pub fn Run.new(machine: Machine, policy: Policy, jobs: [Job]) -> Run {
  claim result.policy() == policy
  claim result.processor().machine == machine and result.processor().now == 0

  scheduler: Scheduler = match policy {
    :unprotected => :unprotected(Processor(machine))
    :protected => :protected(Kernel(machine))
  }

  var workload = Workload(jobs, machine.tasks.size)
  workload.admit(0)
  Run { scheduler, workload }
}

pub fn Run.policy(self) -> Policy {
  match @scheduler {
    :unprotected(_) => :unprotected
    :protected(_) => :protected
  }
}

pub fn Run.processor(self) -> read Processor {
  match @scheduler {
    :unprotected(processor) => processor
    :protected(kernel) => kernel.processor
  }
}

// Simulates one tick, and returns what the processor did in it.
pub fn Run.tick(edit self) -> Step {
  spec start = (old self).processor()
  claim @policy() == (old self).policy() and @processor().machine == start.machine
  claim @processor().history == start.history + [result] and @processor().now == start.now + 1
  claim if @policy() == :protected {
    result.observer() == busiest_step(start.machine, start.now).observer()
  }

  step = match edit @scheduler {
    :unprotected(processor) => unprotected.tick(edit processor, @workload.has_work)
    :protected(kernel) => kernel.tick(@workload.has_work)
  }

  if step is :confidential(task) { @workload.work_on(task) }
  @workload.admit(@processor().now)
  step
}
