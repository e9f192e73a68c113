lines      32-255
cores      0-2
priorities 1-7

# line  core  priority  trigger
32      0     7         level-high    # timer
33      1     3         edge-rising   # UART
0xff    2     1         level-low     # power button
