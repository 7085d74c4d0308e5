switch 2

confidential  ballots  budget 3  period 10
ordinary      payroll  budget 2  period 10

activity quiet
activity vote
  job ballots at 0 work 2 every 10
