# A works council shares a computer with the company's software.

switch 2  # Cleaning up after confidential work takes up to 2 ticks.

# The first task has the highest priority.
ordinary      mail     budget 2  period 15
confidential  ballots  budget 6  period 30
ordinary      payroll  budget 8  period 30
confidential  minutes  budget 5  period 60

activity holiday  # The council does nothing at all.

activity routine
  job minutes at 0 work 4 every 60

activity strike-vote
  job ballots at 0 work 5 every 30
  job minutes at 40 work 5 every 60
