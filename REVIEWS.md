# Reviews

Each review describes the code of its day. Bugs 1 to 5 have since been fixed, and 6 and 7 are open.

## 2027-01-09, at 46a682c: three bugs

**Tried**
- 12,000 random sites with 1 to 4 scans, against a separate model. The differing squares, the three
  lengths, and whether clearing what's blamed mends the trip all agreed. So did the patches with the
  maps transposed. Each site was run again with its specks erased, which found bug 3.
- 2,000 ray-cast scans of part of a warehouse, turned by any angle, and 2,000 small crops, which
  found bugs 1 and 2. For the ray-cast ones, the printed pose given as `--pose` gave the same result.
- Odd options, CRLF, files cut short, a pipe, a folder, a full disk and the same scan twice.
- At 1,000 by 600: 200 stations, 30 scans, 1% noise, `--drift 40`, a wrong pose, and a scan padded to
  4,000 by 4,000. The slowest took 10 s. Nothing panicked.

### Bug 1. A removed rack puts an exact scan in the wrong place, with no warning
The scan, on the right, is an exact copy of the plan's top 13 rows, less the second rack. Run it with
`--width 1`.

```
############################################   ############################################
####.......................................#   ####.......................................#
####................A......................#   ####.......................................#
####.......................................#   ####.......................................#
#....=================================.....#   #....#################################.....#
#....=================================.....#   #....#################################.....#
#..........................................#   #..........................................#
#...................B......................#   #..........................................#
#..........................................#   #..........................................#
#....=================================.....#   #..........................................#
#....=================================.....#   #..........................................#
#..........................................#   #..........................................#
#...................C......................#   #..........................................#
#..........................................#
#..........................................#
#..........................................#
#..........................................#
#..........................................#
############################################
```

- **Right:** what `--pose 0,0,0` gives: a fit of 100%, 66 squares of removed shelving, and every trip
  open. At the least, a warning that names that pose. Rule 7 says that I'm told if a scan fits in
  two ways, and removed shelving is what the tool is meant to find.
- **Got:** the scan at 0,5, with a fit of 92% and no warning. No shelving is reported removed. The
  top wall becomes two new objects, and A to B and A to C are "impossible".

README.md allowed that the search can miss, "most of all for a tiny scan", but this one covers 68%
of the building. Of 1,000 such exact crops with one rack gone or cut back, 17 were misplaced with no
warning.

### Bug 2. A scan whose grid is half a square off is turned upside down, with no warning
Nothing has changed here. The scan has the top 11 rows, on a grid that's half a square up and to the
left, and a square is blocked if any of it is. Run it with `--width 1`.

```
###################################   ###################################
##................................#   ###################################
##........A.......................#   ###...............................#
##................................#   ###...............................#
#......======================.....#   ###....#######################....#
#......======================.....#   ##.....#######################....#
#......======================.....#   ##.....#######################....#
#.................................#   ##.....#######################....#
#.........B.......................#   ##................................#
#.................................#   ##................................#
#......======================.....#   ##.....#######################....#
#......======================.....#
#......======================.....#
#.................................#
#.................................#
###################################
```

- **Right:** what `--pose 0,-0.5,-0.5` gives: a fit of 100%, and A to B open. At the least, a warning
  that it fits in two ways, by rule 7. A real robot's grid is hardly ever in step with the plan's.
- **Got:** "Turn the scan 180 degrees clockwise, and put its top left square at 35,16. The fit is
  94%.", with no warning. The end of the building that the robot never saw is reported as seen, and
  A to B is unconfirmed.

Of 1,000 such crops, 28 were misplaced with no warning. So were 15 of 800 ray-cast scans of unchanged
warehouses, which had seen 760 to 7,139 squares, and the true pose fitted 100% in all 15. With
changes on the site, it was 43 of 1,200. One of those reported a room's walls as a new object that
"lengthens 1 trip by 189.2".

### Bug 3. A speck can make a trip impossible
Two squares of a thin rack are gone, a pallet shuts the way round, and a speck of two squares lies
beside the gap. Run it with `--width 1 --speck 4`.

```
####################   ####################
#........A.........#   #..................#
#..................#   #..................#
#..................#   #..............#####
#==============....#   #########..#########
#..................#   #.........#....#####
#..................#   #.........#........#
#..................#   #..................#
#........B.........#   #..................#
####################   ####################
```

- **Right:** A to B is "shorter by 9.0" and "open, 7.0", with removed shelving at 9,4 to 10,4. That's
  the report if 10,5 and 10,6 are free, and the ticket and rule 10 say that a speck never makes a
  trip longer or impossible. The robot even saw all of column 9 free, from A to B.
- **Got:** "impossible", "cut by P1", which is the pallet. The gap is an unlisted rough edge, and the
  two squares are an unlisted speck, so nothing points to either.

### Gaps for the owner to decide
Each of these follows the rules as they're written. All were tried with `--speck 4`.

- **A scrap where a rack was removed is never a speck.** Scan 1 sees a gap of 3 by 3 in a rack, and
  scan 2 sees the same with its middle square blocked. That square is shelving again, and is in no
  patch. For a robot 2 wide, the trip goes from open to "impossible", blamed on a pallet elsewhere.
- **Two unrelated scraps make a post.** Scan 1 has one square at 7,4, three scans see the aisle
  clear, and scan 5 has one at 10,4. That's a new object, "2 of 5", and stops a trip. So the more
  scans there are, the less `--speck` sets aside.
- **The same file given twice counts as two scans,** so its specks become new objects, and stop
  trips. There's no warning.
- **A real barrier can be a speck:** a shut door 3 wide in the corner of a room, or the front of a
  pallet that fills an aisle 3 wide. The trip is "same" and unconfirmed. So it is with a pallet that
  was put down before the last of three scans, which is a passing object.
- **A speck is listed if it lies on the shortest way of an unconfirmed trip,** even if it's easy to
  drive round, and unseen floor is all that leaves the trip unconfirmed.

## 2027-01-09, a second look at the same code: four more bugs

This one looked at how differences are judged: doors, ghosts and pallets. Bugs 1 to 3 are still open.

**Tried**
- 6,000 halls with a doubled wall and one pallet, each also without the ghost, which found bug 4.
- About 5,000 buildings with a plain door shut, 2 to 8 wide in walls 1 to 3 thick. Each was a new
  object, even with `--speck 8`. Other shapes of doorway, drawn by hand, found bug 5.
- 3,000 unchanged buildings turned by any angle, which found bug 6. None that aligned without a
  warning had a false opening.
- 7,000 buildings with one wall or all of them drawn twice. No double of 6 squares or more was taken
  for a shut door.
- Gaps of several sizes cut through racks and walls, which found bug 7.
- 1,200 scans that were mirrored, at the wrong scale or of another building.
- The largest numbers that the options take, a link, swapped files, and the 23 given cases.
- At 1,000 by 600: up to 10% noise with widths of 1 to 16, slanted racks, and racks drawn as walls
  with `--drift 20`. The slowest took 19 s. 600 stations took 32 s and 4.4 GB. Nothing panicked.

### Bug 4. A doubled wall hides a solid pallet nearby, and the trip that it stops
A pallet of 4 by 3 shuts the only way round the rack. The top wall has a ghost, which doesn't touch
the pallet. Run it with `--width 1`.

```
##########################   ##########################
#........................#   #........................#
#........................#   #..........###############
#.......A................#   #........................#
#........................#   #....................#####
#====================....#   ##########################
#====================....#   ##########################
#........................#   #........................#
#.......B................#   #........................#
#........................#   #........................#
#########................#   #########................#
#########................#   #########................#
##########################   ##########################
```

- **Right:** a new object at 21,4 to 24,6 that "stops 1 trip", and a likely ghost along row 2. The
  pallet is reported just so if the ghost is erased. SPEC.md asks for doubled walls to be told from
  new objects. The pallet was seen whole and is neither long nor thin, so README.md's limits on
  ghosts don't cover it.
- **Got:** one "likely ghost" of 26 squares, and no new object. A to B is "same" and unconfirmed.

In 3,000 halls with a pallet of 3 to 6 squares a side near the doubled wall, 97 pallets were wholly
taken for ghosts, the largest 4 by 6. With `--drift 5` it was 158, the largest 6 by 6. Without the
ghost, none was.

### Bug 5. A shut door is a ghost, a speck or a passer-by if its doorway has a frame
The door is shut from side to side, and its posts stand out by a square. Run it with `--width 1`.

```
########################   ########################
#....==============....#   #....##############....#
#....==============....#   #....##############....#
#..A...................#   #......................#
#.......#......#.......#   #.......#......#.......#
#########......#########   ########################
#.......#......#.......#   #.......#......#.......#
#......................#   #......................#
#......................#   #......................#
#..........B...........#   #......................#
#......................#   #......................#
########################   ########################
```

- **Right:** a new object at 9,5 to 14,5, and A to B "impossible", by rule 8. That's the report if
  the four squares that stand out are taken off both maps. README.md lists the gaps that are no
  doorways, and this isn't one of them.
- **Got:** a "likely ghost", and A to B is "same" and unconfirmed.

Without the rack, the door is a speck under `--speck 6`, and a passing object if two earlier scans
saw it open. A doorway with a step in its sides fails too. For that, take off the four squares, and
make the plan's rows 5 and 6 `########........########` and `#########......#########`. A door that
fills row 5 is then a ghost.

### Bug 6. An open door is reported shut when the scan is turned
Nothing has changed here. The scan is turned by 13 degrees, and a square is blocked if any of it is.
Its column 5 is free right through the doorway. Run it with `--width 1 --speck 4`.

```
###########   ??##??????????
#.........#   ??######??????
#.A.......#   ??###########?
#.........#   ??##....######
###..######   ?##.........##
###..######   ?####.##...##?
#.........#   ?####.#######?
#.........#   ?####.#######?
#.B.......#   ##......#####?
###########   ###........##?
              #######...##??
              ???#########??
              ???????#####??
```

- **Right:** no new object, and A to B "same", though perhaps unconfirmed. The plan and the scan both
  show the door open, and by rule 5 a trip is impossible only if there's no route.
- **Got:** a "new object" of 2 squares at 3,4 to 4,5 that "stops 1 trip", and A to B "impossible",
  with no warning. `--speck` doesn't set it aside.

Of unchanged buildings whose scans showed a way through every door, this hit 49 of 284 with doors 2
wide. It was 3 of 344 if each square of the scan took what's under its center, and 2 of 719 with
doors 3 wide. It wasn't seen with doors of 4 or 6.

### Bug 7. A way that was cut through a rack is a ghost, and the trip is "impossible"
A lane 2 wide has been cleared right through the rack, and a pallet shuts the way round. Run it with
`--width 2`.

```
####################   ####################
#.....A............#   #..................#
#..................#   #..................#
#==============....#   ######..#######....#
#==============....#   ######..############
#==============....#   ######..############
#==============....#   ######..############
#==============....#   ######..#######....#
#==============....#   ######..#######....#
#..................#   #..................#
#.....B............#   #..................#
####################   ####################
```

- **Right:** what `--drift 0` gives: removed shelving at 6,3 to 7,8, and A to B "open, 8.0". The
  robot saw the whole lane free. README.md calls missing squares a ghost if their rack seems to have
  moved, but all the rest of this one was seen in its place. The same lane through a rack 5 deep is
  removed shelving.
- **Got:** the lane is a "likely ghost" with no effect, and A to B is "impossible", "cut by P1".

### More gaps for the owner to decide
Each of these follows the rules as they're written.

- **A mirrored scan gets no warning.** That's what a map whose rows count upward would give.
  example/scan2.txt with its lines reversed fits 80%, and reports three false openings, and calls
  two open trips impossible. 287 of 300 mirrored warehouses got no warning. Nor did 12 of 600 scans
  of another building, or 9 of 300 at the wrong scale.
- **A rack that's put back is still reported as removed.** Scan 1 sees it gone, and scans 2 and 3 see
  all four of its sides, but not its inside. The inside is "removed shelving", "1 of 1".
- **Not seeing a wall can close a way.** A gap of 10 in a thin rack is removed shelving, and gives an
  open route, with a wall's ghost 3 squares from it. If the wall behind that ghost is unseen, the gap
  is a ghost too, and the trip has no route. NOTES.md allows that, but its rule 1 reads otherwise.
- **Drift along a wall narrows its doors.** In a room that's drawn twice, 2 squares apart, a door 6
  wide gets a new object of 2 squares, which stops a robot 5 wide. `--speck 4` sets it aside.
