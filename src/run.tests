import ./samples { confidential, letter, ordinary }

fn schedule(policy: Policy, jobs: [Job]) -> Text {
  machine = Machine { tasks: [confidential(2, 6), ordinary(2, 6)], longest_switch: 1 }
  var run = Run(machine, policy, jobs), letters = ""
  for _ in 0..18 { letters.push_char(letter(run.tick())) }
  letters
}

test "a job that's larger than the budget carries on in the next period" {
  jobs = [Job { task: 0, at: 0, work: 3 }]
  expect schedule(:unprotected, jobs) == "AA~bb.A~bb..bb...."
  expect schedule(:protected, jobs) == "AA~bb.A~=bb.===bb."
}

test "a job can run in the tick in which it arrives" {
  jobs = [Job { task: 0, at: 1, work: 1, interval: 6 }]
  expect schedule(:unprotected, jobs) == "bA~b..bA~b..bA~b.."
  expect schedule(:protected, jobs) == "=A~bb.=A~bb.=A~bb."
}
