# Reviews

## 2027-01-09, at 46a682c: three bugs

**Tried**
- 12,000 random sites with 1 to 4 scans, against a separate model. The differing squares, the three
  lengths, and whether clearing what's blamed mends the trip all agreed. So did the patches with the
  maps transposed. Each site was run again with its specks erased, which found bug 3.
- 2,000 ray-cast scans of part of a warehouse, turned by any angle, and 2,000 small crops, which
  found bugs 1 and 2. For the ray-cast ones, the printed pose given as `--pose` gave the same result.
- Odd options, CRLF, files cut short, a pipe, a folder, a full disk and the same scan twice.
- At 1,000 by 600: 200 stations, 30 scans, 1% noise, `--drift 40`, a wrong pose, and a scan padded to
  4,000 by 4,000. The slowest took 10 s. Nothing panicked.

### Bug 1. A removed rack puts an exact scan in the wrong place, with no warning
The scan, on the right, is an exact copy of the plan's top 13 rows, less the second rack. Run it with
`--width 1`.

```
############################################   ############################################
####.......................................#   ####.......................................#
####................A......................#   ####.......................................#
####.......................................#   ####.......................................#
#....=================================.....#   #....#################################.....#
#....=================================.....#   #....#################################.....#
#..........................................#   #..........................................#
#...................B......................#   #..........................................#
#..........................................#   #..........................................#
#....=================================.....#   #..........................................#
#....=================================.....#   #..........................................#
#..........................................#   #..........................................#
#...................C......................#   #..........................................#
#..........................................#
#..........................................#
#..........................................#
#..........................................#
#..........................................#
############################################
```

- **Right:** what `--pose 0,0,0` gives: a fit of 100%, 66 squares of removed shelving, and every trip
  open. At the least, a warning that names that pose. Rule 7 says that I'm told if a scan fits in
  two ways, and removed shelving is what the tool is meant to find.
- **Got:** the scan at 0,5, with a fit of 92% and no warning. No shelving is reported removed. The
  top wall becomes two new objects, and A to B and A to C are "impossible".

README.md allowed that the search can miss, "most of all for a tiny scan", but this one covers 68%
of the building. Of 1,000 such exact crops with one rack gone or cut back, 17 were misplaced with no
warning.

### Bug 2. A scan whose grid is half a square off is turned upside down, with no warning
Nothing has changed here. The scan has the top 11 rows, on a grid that's half a square up and to the
left, and a square is blocked if any of it is. Run it with `--width 1`.

```
###################################   ###################################
##................................#   ###################################
##........A.......................#   ###...............................#
##................................#   ###...............................#
#......======================.....#   ###....#######################....#
#......======================.....#   ##.....#######################....#
#......======================.....#   ##.....#######################....#
#.................................#   ##.....#######################....#
#.........B.......................#   ##................................#
#.................................#   ##................................#
#......======================.....#   ##.....#######################....#
#......======================.....#
#......======================.....#
#.................................#
#.................................#
###################################
```

- **Right:** what `--pose 0,-0.5,-0.5` gives: a fit of 100%, and A to B open. At the least, a warning
  that it fits in two ways, by rule 7. A real robot's grid is hardly ever in step with the plan's.
- **Got:** "Turn the scan 180 degrees clockwise, and put its top left square at 35,16. The fit is
  94%.", with no warning. The end of the building that the robot never saw is reported as seen, and
  A to B is unconfirmed.

Of 1,000 such crops, 28 were misplaced with no warning. So were 15 of 800 ray-cast scans of unchanged
warehouses, which had seen 760 to 7,139 squares, and the true pose fitted 100% in all 15. With
changes on the site, it was 43 of 1,200. One of those reported a room's walls as a new object that
"lengthens 1 trip by 189.2".

### Bug 3. A speck can make a trip impossible
Two squares of a thin rack are gone, a pallet shuts the way round, and a speck of two squares lies
beside the gap. Run it with `--width 1 --speck 4`.

```
####################   ####################
#........A.........#   #..................#
#..................#   #..................#
#..................#   #..............#####
#==============....#   #########..#########
#..................#   #.........#....#####
#..................#   #.........#........#
#..................#   #..................#
#........B.........#   #..................#
####################   ####################
```

- **Right:** A to B is "shorter by 9.0" and "open, 7.0", with removed shelving at 9,4 to 10,4. That's
  the report if 10,5 and 10,6 are free, and the ticket and rule 10 say that a speck never makes a
  trip longer or impossible. The robot even saw all of column 9 free, from A to B.
- **Got:** "impossible", "cut by P1", which is the pallet. The gap is an unlisted rough edge, and the
  two squares are an unlisted speck, so nothing points to either.

### Gaps for the owner to decide
Each of these follows the rules as they're written. All were tried with `--speck 4`.

- **A scrap where a rack was removed is never a speck.** Scan 1 sees a gap of 3 by 3 in a rack, and
  scan 2 sees the same with its middle square blocked. That square is shelving again, and is in no
  patch. For a robot 2 wide, the trip goes from open to "impossible", blamed on a pallet elsewhere.
- **Two unrelated scraps make a post.** Scan 1 has one square at 7,4, three scans see the aisle
  clear, and scan 5 has one at 10,4. That's a new object, "2 of 5", and stops a trip. So the more
  scans there are, the less `--speck` sets aside.
- **The same file given twice counts as two scans,** so its specks become new objects, and stop
  trips. There's no warning.
- **A real barrier can be a speck:** a shut door 3 wide in the corner of a room, or the front of a
  pallet that fills an aisle 3 wide. The trip is "same" and unconfirmed. So it is with a pallet that
  was put down before the last of three scans, which is a passing object.
- **A speck is listed if it lies on the shortest way of an unconfirmed trip,** even if it's easy to
  drive round, and unseen floor is all that leaves the trip unconfirmed.
