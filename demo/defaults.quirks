# Shipped with the driver. The devices and their faults are made up.
0bda:0100-01ff  +fix_capacity +uas  # These card readers report one sector too many.
0bda:0180       -fix_capacity       # This one's firmware was mended.
1b21:1042       +long_reset_delay
