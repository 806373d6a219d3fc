# The command dictionary of Kestrel-1, an invented imaging satellite. A tick is one second.

limit sequence_slots 2
limit call_slots 6
limit bytes 128

state camera off on safe=off
state shutter closed open safe=closed
state pointing sun earth safe=sun
state radio off on safe=off
state heater off low high safe=off

command POINT_AT_EARTH 0x10
  arg roll -30..30
  sets pointing=earth

command POINT_AT_SUN 0x11
  needs shutter=closed  # Sunlight would burn the sensor.
  sets pointing=sun

command CAMERA 0x20
  arg power off on
  sets camera=$power

command OPEN_SHUTTER 0x21
  needs pointing=earth
  sets shutter=open

command CLOSE_SHUTTER 0x22
  sets shutter=closed

command EXPOSE 0x23
  arg ms 1..5000
  arg filter red green blue infrared
  needs camera=on
  needs shutter=open

command RADIO 0x30
  arg power off on
  sets radio=$power

command SEND_IMAGES 0x31
  arg kbps 64..2048
  needs radio=on
  needs pointing=earth

command HEATER 0x40
  arg level off low high
  sets heater=$level
