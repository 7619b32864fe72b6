########################################
#........................#.............#
#........................#.............#
#.........................##...........#
#....##############.......##...........#
#....##############......#.............#
#........................###############
#......................................#
#......................................#
#....##############..........#####.....#
#....##############..........#####.....#
#......................................#
#.........###..........................#
#.........#?#..........................#
#.........###..........................#
########################################
