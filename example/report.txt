Alignment
Turn the scan 90 degrees clockwise, and put its top left square at 40,-3. The fit is 88%.

Patches
patch  kind              squares  where           effect
P1     new object              4  26,3 to 27,4    stops 3 trips
P2     new object              8  10,12 to 12,14  lengthens 1 trip by 5.4
P3     removed shelving       12  23,9 to 28,10   helps 1 trip
P4     likely ghost           12  20,13 to 31,13  -

Trips for a robot 2 squares wide
trip    plan   now  change          route       why
A to D  34.4     -  impossible      none        cut by P1
B to D  39.0     -  impossible      none        cut by P1
C to D  33.8     -  impossible      none        cut by P1
B to C  34.0  39.4  longer by 5.4   open, 39.4  cut by P2
A to B   9.0   9.0  same            open, 9.8   shortest way crosses unseen floor
A to C  40.4  38.6  shorter by 1.8  open, 38.6  -

Map
########################################
#........................#.......??????#
#.A......................#.......??????#
#.........................++.........D.#
#....==============.......++...........#
#....==============......#.............#
#........................###############
#??....................................#
#??....................................#
#....==============....------=====.....#
#....==============....------=====.....#
#......................................#
#.B.......+++..........................#
#.........+?+.......~~~~~~~~~~~~.....C.#
#.........+++..........................#
########################################
+ new object   - removed shelving   / opening   ~ likely ghost   , rough edge
# wall   = shelving   . floor   ? unseen floor   @ station with a longer name
