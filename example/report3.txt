Alignment
Scan 1: Turn the scan 90 degrees clockwise, and put its top left square at 40,-3. The fit is 88%.
Scan 2: Turn the scan 0 degrees clockwise, and put its top left square at 0,0. The fit is 94%.
Scan 3: Turn the scan 0 degrees clockwise, and put its top left square at 0,0. The fit is 97%.

Patches
patch  kind              squares  where          seen    effect
P1     new object              4  26,3 to 27,4   2 of 2  stops 3 trips
P2     passing object          4  17,7 to 18,8   1 of 3  -
P3     removed shelving       12  23,9 to 28,10  2 of 2  helps 1 trip

Trips for a robot 2 squares wide
trip    plan   now  change          route       why
A to D  34.4     -  impossible      none        cut by P1
B to D  39.0     -  impossible      none        cut by P1
C to D  33.8     -  impossible      none        cut by P1
A to B   9.0   9.0  same            open, 9.0   -
A to C  40.4  38.6  shorter by 1.8  open, 38.6  -
B to C  34.0  34.0  same            open, 34.0  -

Map
########################################
#........................#.............#
#.A......................#.............#
#.........................++.........D.#
#....==============.......++...........#
#....==============......#.............#
#........................###############
#................**....................#
#................**....................#
#....==============....------=====.....#
#....==============....------=====.....#
#......................................#
#.B....................................#
#....................................C.#
#......................................#
########################################
+ new object   - removed shelving   / opening   ~ likely ghost   , rough edge   * passing object
# wall   = shelving   . floor   ? unseen floor   @ station with a longer name
