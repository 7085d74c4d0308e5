# This passes every shift. But move the minutes alone to `at 9`, and the ballots fall behind.

switch 2

confidential  ballots  budget 1  period 5
ordinary      payroll  budget 3  period 10
confidential  minutes  budget 1  period 10

activity vote
  job ballots at 0 work 1 every 5
  job minutes at 0 work 1 every 10
