Ran 1,000,000 cycles with seed 1 and fill 0xa5. Sizes are in bytes.

stack    declared  painted  reached  worst  bound  suggested
control       156       88       88    156    288        288  may overflow: add 132
logger        320       56      132    248    252        252  68 to spare

WORST CASES
control: 156 bytes, a pileup that this run never produced
     80  task control, masking sensor
     20  interrupt tick (priority 1)
     56  interrupt serial (priority 2)
logger: 248 bytes, a pileup that this run never produced
    132  task logger
     20  interrupt tick (priority 1)
     56  interrupt serial (priority 2)
     40  interrupt sensor (priority 3)

PEAKS
task control, masking sensor: 80 bytes
      0  control, line 8
     28  regulate, line 36
     52  filter, line 45
task logger: 132 bytes
      0  logger, line 16
    132  log_number, line 59
interrupt tick (priority 1): 20 bytes
     20  saved registers
      0  tick, line 19
interrupt serial (priority 2): 56 bytes
     20  saved registers
      4  serial, line 25
      4  receive, line 74
     24  unescape, line 83 (3 frames of 8)
      4  unescape, line 80
interrupt sensor (priority 3): 40 bytes
     20  saved registers
      0  sensor, line 30
     20  sample, line 89

BOUNDS
control: 288 bytes
    168  task control
     20  interrupt tick (priority 1)
     60  interrupt serial (priority 2)
     40  interrupt sensor (priority 3)
logger: 252 bytes
    132  task logger
     20  interrupt tick (priority 1)
     60  interrupt serial (priority 2)
     40  interrupt sensor (priority 3)

DEEPEST PATHS
task control: 168 bytes
      0  control, line 8
     28  regulate, line 39
      8  shut_down, line 53
    132  log_number, line 59
task logger: 132 bytes
      0  logger, line 16
    132  log_number, line 59
interrupt tick (priority 1): 20 bytes
     20  saved registers
      0  tick, line 19
interrupt serial (priority 2): 60 bytes
     20  saved registers
      4  serial, line 25
      4  receive, line 74
     24  unescape, line 83 (3 frames of 8)
      8  unescape, line 81
interrupt sensor (priority 3): 40 bytes
     20  saved registers
      0  sensor, line 30
     20  sample, line 89

WHERE PAINT FALLS SHORT
control: paint shows 88 bytes
    +68  the worst case, which never happened
logger: paint shows 56 bytes
   +192  the worst case, which never happened
    +76  log_number, line 59: reserved, but never written

NOT MEASURED
task control skipped regulate, line 39
func shut_down was never called

FAIL: too little stack for control.
