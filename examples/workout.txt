# An 18-minute express class
warmup    3:00  Easy spin
flat      0:45  Build
sprint    0:30
recovery  1:00  min=0:50
sprint    0:30
recovery  1:00  min=0:50
sprint    0:30  Last one!
recovery  0:45  min=0:45 Water
climb     3:00  Out of the saddle
recovery  1:00
sprint    0:20
recovery  0:40
sprint    0:20
recovery  0:40
sprint    0:45  Finish line
cooldown  3:15
