# Each step's time counts from the start of its sequence.

sequence IMAGE roll ms filter
  +0   POINT_AT_EARTH roll=$roll
  +0   CAMERA power=on
  +60  OPEN_SHUTTER
  +62  EXPOSE ms=$ms filter=$filter
  +70  CLOSE_SHUTTER
  +71  CAMERA power=off
  +72  POINT_AT_SUN

sequence DOWNLINK kbps
  +0   POINT_AT_EARTH roll=0
  +50  RADIO power=on
  +60  SEND_IMAGES kbps=$kbps
  +540 RADIO power=off
  +541 POINT_AT_SUN
