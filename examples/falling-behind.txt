# With protection, the minutes keep costing the ballots their budget, despite their lower priority.

switch 3

confidential  ballots  budget 1  period 10
ordinary      payroll  budget 8  period 20
confidential  minutes  budget 3  period 20

activity vote
  job ballots at 0 work 1 every 10
  job minutes at 17 work 2 every 20
