# With protection, these jobs miss deadlines with the shorter switch, and none with the scenario's.

switch 10

ordinary      mail     budget 1  period 12
confidential  ballots  budget 4  period 12
confidential  minutes  budget 7  period 25

activity light switch 6
  job ballots at 2 work 4 every 12
  job minutes at 23 work 3 every 25

activity heavy
  job ballots at 2 work 4 every 12
  job minutes at 23 work 3 every 25
