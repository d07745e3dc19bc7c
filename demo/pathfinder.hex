# One datagram that replays Mars Pathfinder's bug. The weather task holds the bus lock, the
# radio task keeps it off the processor, and so the urgent control task misses its deadline.
4c415445 01 00000007 0000000000000000  # LATE, version 1, trace 7, from record 0

# kind, tick, fields
0a 0000000000000000 01 07 636f6e74726f6c             # task 1 is "control"
0a 0000000000000000 02 05 726164696f                 # task 2 is "radio"
0a 0000000000000000 03 07 77656174686572             # task 3 is "weather"
0b 0000000000000000 0005 03 627573                   # lock 5 is "bus"
01 0000000000000000 03 0a 00000001 00000000000000c8  # weather is ready, with 200 ticks
02 0000000000000000 03 0a 00000001                   # weather runs
04 0000000000000005 03 0a 00000001 0005              # weather takes the bus
01 000000000000000a 01 1e 00000001 0000000000000032  # control is ready, with 50 ticks
02 000000000000000a 01 1e 00000001                   # control runs
06 000000000000000f 01 1e 00000001 0005 03 0a        # control waits for the bus, which weather holds
02 000000000000000f 03 0a 00000001                   # weather runs
01 0000000000000014 02 14 00000001 0000000000000064  # radio is ready, with 100 ticks
02 0000000000000014 02 14 00000001                   # radio runs
08 0000000000000050 02 14 00000001                   # radio finishes
02 0000000000000050 03 0a 00000001                   # weather runs
05 0000000000000055 03 0a 00000001 0005              # weather releases the bus
02 0000000000000055 01 1e 00000001                   # control runs
04 0000000000000055 01 1e 00000001 0005              # control takes the bus
05 000000000000005a 01 1e 00000001 0005              # control releases the bus
08 000000000000005f 01 1e 00000001                   # control finishes
02 000000000000005f 03 0a 00000001                   # weather runs
08 0000000000000064 03 0a 00000001                   # weather finishes
09 0000000000000064                                  # the test is over
