# mapcheck

Lays a warehouse robot's scanned grid over the building plan, tells new objects and removed shelving
from the ghosts that drift draws, and reports which trips between stations became longer or
impossible for a robot of a given width.

Build it with `stet build`, and try the example:

    tmp/main example/plan.txt example/scan.txt --width 2 --map

```
Alignment
Turn the scan 90 degrees clockwise, and put its top left square at 40,-3. The fit is 88%.

Patches
patch  kind              squares  where           effect
P1     new object              4  26,3 to 27,4    stops 3 trips
P2     new object              8  10,12 to 12,14  lengthens 1 trip by 5.4
P3     removed shelving       12  23,9 to 28,10   helps 1 trip
P4     likely ghost           12  20,13 to 31,13  -

Trips for a robot 2 squares wide
trip    plan   now  change          route       why
A to D  34.4     -  impossible      none        cut by P1
B to D  39.0     -  impossible      none        cut by P1
C to D  33.8     -  impossible      none        cut by P1
B to C  34.0  39.4  longer by 5.4   open, 39.4  cut by P2
A to B   9.0   9.0  same            open, 9.8   shortest way crosses unseen floor
A to C  40.4  38.6  shorter by 1.8  open, 38.6  -

Map
########################################
#........................#.......??????#
#.A......................#.......??????#
#.........................++.........D.#
#....==============.......++...........#
#....==============......#.............#
#........................###############
#??....................................#
#??....................................#
#....==============....------=====.....#
#....==============....------=====.....#
#......................................#
#.B.......+++..........................#
#.........+?+.......~~~~~~~~~~~~.....C.#
#.........+++..........................#
########################################
+ new object   - removed shelving   / opening   ~ likely ghost   , rough edge
# wall   = shelving   . floor   ? unseen floor   @ station with a longer name
```

| Option | |
|-|-|
| `--width SQUARES` | The robot's width. Its footprint is a square with that side. Required. |
| `--drift SQUARES` | How far a ghost may be from its wall, 3 by default. With 0, every difference is real. |
| `--pose DEGREES,X,Y` | Use this alignment, as the report words it, and don't search for one. |
| `--map` | Draw the plan with the patches marked on it. |
| `--details` | List each patch's squares, and where each open route turns. |

It exits with 0 after a report, 1 if the maps can't be aligned, 2 for a bad option or file, and 3 if
the output was lost.

## The maps
Each is a rectangle of characters, one for each square, and both have the same scale. A square is
named `X,Y`, counting right and down from `0,0`.

- **Plan:** `.` floor, `#` wall, `=` shelving, and `?` for what's outside the building. A letter or
  a digit is a station on the floor. A line such as `station dock 3,14` adds one with any name.
- **Scan:** `.` free, `#` blocked and `?` unseen. It may be turned by any angle, and may cover only
  part of the building. Finding a turn that isn't a right angle takes some straight walls. What it
  shows beyond the plan lowers the fit, so a scan of much more than the plan may need `--pose`.

## Reading the report
| Patch | What it is | Trips treat it as |
|-|-|-|
| new object | floor that was seen blocked | blocked |
| removed shelving | shelving that was seen free | free |
| opening in a wall | a wall that was seen free, perhaps glass | free, but in doubt |
| likely ghost | a long, thin line beside a wall or rack, or missing from one that seems to have moved | planned, but in doubt |
| rough edge | a bump or a dent that's one square deep | planned, but in doubt |

Patches are ranked by the trips that they stop, and then by the distance that they add. An object
cuts a trip if clearing it alone would help, or if it's one of several that have to go together.

`plan` and `now` are the shortest lengths in squares, where a diagonal step is 1.4. `now` takes
unseen squares to be as planned. `route` takes nothing on trust: it's **open**, with its own length,
only if there's a way that avoids everything unseen or in doubt, and **unconfirmed** if there isn't.

A turned scan is rounded to the plan's squares, so a square can be **partly free**: it's laid as
free, but something blocked or unseen covers a part of it. `now` may cross it, and no open route
does. Where the scan shows a planned wall or rack, the plan says just where its edge is.

A doorway that the robot saw blocked from one side to the other is always a new object, whatever its
width, the wall's thickness or `--drift`. A doubled wall beside it is still a ghost, though in front
of a door more than 6 wide some of that line may join the object.

A **doorway** is floor, along a row or a column, that goes right through a wall (`#`) which lies in
that line on both sides. A piece of wall lies in the line if it's longer than it's thick, joins
another wall, or is a post that lines up with such a piece. That rule has limits:

- These are no doorways, so a door there can still pass for a ghost: a gap in the very corner of a
  room, with no stub of wall on one side; one between racks, or in a row of nothing but pillars; and
  one with another wall standing in either end of its mouth. In a corridor, a doorway must be at
  least its own width from the corridor's end.
- A passage between two solid blocks is a doorway in a thick wall.
- A ghost that happens to fill a doorway from side to side is reported as a shut door.
- If the alignment puts much of a door outside its doorway, it can pass for a ghost or a rough edge.
  A trip that needs that door is then unconfirmed, and not impossible.

Elsewhere, ghosts are judged by shape. A long, thin object along a wall looks like one, and so does
a rack that's cut back a little, a barrier in line with two racks, or the front of a pallet whose
inside wasn't seen. So an unconfirmed trip may really be impossible. Scraps of a faint ghost are
listed as small objects, and can cut a trip. So can the double of a wall that has under 6 squares
beside its doors, or a ghost that turning has bent. An open route leaves no margin, so add to the
width if the robot needs one.

## What's proved, and what's tested
The proofs start from the two maps as they were read and the alignment that was chosen, and end
before the report is worded. They're about runs that finish, and don't rule out a crash.

**Proved**
- **Laying the scan.** Every square that the robot saw blocked lands blocked, even off the plan, and
  no unseen square lands free. A square is laid as free or blocked only if the scan has that reading
  there, which may be at a corner where two blocked squares meet. The arithmetic that says where a
  square lands is only tested.
- **Patches.** Every differing square is in exactly one patch, and no other square is in any. So no
  unseen square is reported as added or removed.
- **Trips.** Each pair of stations has a trip. Its lengths on the plan, now and by an open route are
  each the shortest for the robot's whole footprint, and one is missing only if there's no such way.
  This takes each patch's kind as given. src/ways.stet and `is_clear` in src/floor.stet say what a
  way is.
- **Unseen squares.** In the length for now, an unseen square counts just as the plan has it, and no
  open route covers one. A trip that's longer or impossible names at least one object that was seen
  blocked. One is shorter or newly possible only if the robot saw some solid to be free. What went
  unseen can still affect whether a difference beside it is judged a ghost.
- **Turning points.** Driving straight from each to the next gives back exactly the open route.

**Checked on every run,** by a check that's proved right and can't be skipped: an open route leads
from one station to the other, and at every step the whole footprint is on squares that were laid as
wholly free and aren't planned walls.

**Only tested**
- Reading the maps, the ranking, and the wording and printing of the report.
- Finding the alignment, and the warnings. Generated symmetric buildings, and small parts of others
  up to 3,000 squares long, are turned by any angle, and must be put in the right place or get a
  warning. The search can still miss the right place, most of all for a tiny scan.
- That blocked squares which touch are still joined once the scan is turned, and which squares are
  only partly free. Open routes on generated maps are compared with the turned scan itself.
- Telling ghosts from changes, in generated halls with doubled walls, pallets and moved racks.
- Doors, in generated buildings of up to six rooms, both in place and turned by any angle. A shut
  door must stop every trip that needs it, and a doubled wall with its doors open must cut none. If
  the alignment is up to half a square off, the test is only that no open route passes a shut door.
- Which objects are blamed for a trip, against a slow model on generated maps. Clearing them all
  must mend the trip, and each must be able to save what it's charged.

On four cores, a noisy 1,000 by 600 plan with 20 stations takes about 2 seconds, and a 4,000 by
2,400 one takes about a minute and 700 MB. It can take several times as long if the racks are
slanted, or if most trips are cut by several objects together.
