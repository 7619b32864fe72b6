########################################
#........................#.............#
#.A......................#.............#
#....................................D.#
#....==============....................#
#....==============......#.............#
#........................###############
#......................................#
#......................................#
#....==============....===========.....#
#....==============....===========.....#
#......................................#
#.B....................................#
#....................................C.#
#......................................#
########################################
