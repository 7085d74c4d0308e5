# The same jobs meet their deadlines if they leave little cleanup, and miss them if they leave a lot.

switch 3

ordinary      mail     budget 2  period 10
confidential  minutes  budget 3  period 10

activity light switch 1
  job minutes at 6 work 3 every 10 within 4

activity heavy
  job minutes at 6 work 3 every 10 within 4
