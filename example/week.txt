# Each line has a tick, and a sequence or a single command.

3000   HEATER level=low
3600   IMAGE roll=-12 ms=40 filter=red
3700   IMAGE roll=8 ms=250 filter=infrared
3800   HEATER level=off
9000   DOWNLINK kbps=2048

90000  HEATER level=high
90600  IMAGE roll=30 ms=5000 filter=blue
90700  HEATER level=off
95000  DOWNLINK kbps=512
