# Each line has a contact's first and last tick, its station, and its rate in bytes per tick.

1200   1800   KIRUNA    4
1500   2100   SVALBARD  2
7000   7600   TROLL     2
9050   9540   KIRUNA    4  # The satellite is busy with a downlink, so it can't take a load.

95050  95540  SVALBARD  2
